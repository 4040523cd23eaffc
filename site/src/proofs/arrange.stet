part of arrange

import /site/src/run { act_alike }

proof fn plain_group_acts_like_its_layers(folder: Layer) {
  require folder.passes_through() and folder.is_visible
  require folder.opacity == 100 and folder.mask == :unmasked
  claim act_alike(folder.children(), [folder])
}
