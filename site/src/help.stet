import widgets/dialog
import widgets/shortcuts
import ./build { max_layers }
import ./commands
import ./comparison { faint_shift }
import ./link { max_steps }

pub view Help() {
  <dialog.Dialog aria-label="How it works" class="help" on.close={commands.close_help()}>
    <header>
      <h2>"How it works"</h2>
      <button on.click={commands.close_help()}>"Close"</button>
    </header>
    <p>
      "Tidying layers can change a picture. Here, each step is really made, and the two pictures "
      "are compared. Your work is kept in the page's address."
    </p>
    <dl class="terms">
      <dt class="safe">"Safe"</dt>
      <dd>
        "Every pixel matches. A merge, grouping, ungrouping or move also matches with its own layers "
        "switched on, and then with those beneath them too."
      </dd>
      <dt class="only-while-hidden">"Only while hidden"</dt>
      <dd>
        "Today's picture matches, but a second look or a last look doesn't. The second switches on "
        "the step's layers, all they hold and the groups round them. The last adds every layer that's "
        "lower in the outline, before or after the step. They go on all together, and not in every "
        "combination. Opacity, masks and other switches stay put."
      </dd>
      <dt class="faint">"Not quite"</dt>
      <dd>
        "Some pixels are off by up to {faint_shift} levels in 255, usually from rounding. A setting "
        "is named only if putting it right would make the pictures match."
      </dd>
      <dt class="changed">"Not safe"</dt>
      <dd>"Some pixels change by more. Click one to see why."</dd>
      <dt>"Private"</dt>
      <dd>"The group's layers blend on a clear sheet, which is then laid down as one."</dd>
      <dt>"Pass through"</dt>
      <dd>"The group's layers act on everything beneath it."</dd>
      <dt>"Merging"</dt>
      <dd>
        "Neighbors are baked into one layer, with the lowest one's name and blend. Paint that's "
        "switched off or at 0% opacity is never merged."
      </dd>
      <dt>"Suggestions"</dt>
      <dd>
        "A merge is suggested only if it's Safe, and also matches without the layers above it. If "
        "they cover a difference, it's still Safe, and its verdict says so."
      </dd>
      <dt>"Merge all"</dt>
      <dd>
        "It makes the suggested merges, and then any that those lead to, in rounds, until there are "
        "none. That's one step, and changes no pixel. A listed merge that had to be left out is named."
      </dd>
      <dt>"Ungrouping"</dt>
      <dd>"A group that's switched off has to be shown first, since its layers would appear."</dd>
      <dt>"Moving"</dt>
      <dd>"Drag a row, or press Alt, Shift and an arrow key in the outline."</dd>
      <dt>"Building"</dt>
      <dd>
        "Add, duplicate, rename or delete layers in any scene, or start from Blank. These edits have "
        "their pixels counted, but are never called Safe. They can make up to {max_layers} layers."
      </dd>
      <dt>"Start from here"</dt>
      <dd>
        "Since the start then compares with today's layers, so building isn't counted as damage."
      </dd>
      <dt>"Steps"</dt>
      <dd>
        "Click one to see it as it was, which changes no layer. Escape returns to today. The first "
        "merge, grouping, ungrouping or move that wasn't Safe is marked “First to go wrong”, "
        "counting from the latest Start from here. A setting or an edit is meant to change pixels, "
        "so its count is gray."
      </dd>
      <dt>"Copy link"</dt>
      <dd>
        "A link holds the scene and up to {max_steps} steps, whose verdicts are worked out afresh "
        "when it's opened. In an old link, Merge all makes the merges that it made then. A damaged "
        "link opens none of its work."
      </dd>
    </dl>
    <h3>"Keys"</h3>
    <shortcuts.Sheet commands={commands.commands}/>
  </dialog.Dialog>
}
