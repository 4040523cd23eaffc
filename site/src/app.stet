import ./canvas { Canvas }
import ./comparison { Picture }
import ./scene { Scene }

var picture = Picture(Scene.lighthouse.layers(1))

view Page() {
  <main class="dark">
    <h1>"Layers Safe to Merge"</h1>
    <Canvas colors={@picture.colors} role="img" aria-label="The picture"/>
  </main>
}
