// A word on the last thing that the player tried. It shows above the map.

pub var text = ""

// Says why something didn't happen. The press would seem to do nothing if that were out of view.
pub fn explain(reason: Str) {
  @text = reason
  Window.scroll_into_view("notice")
}

// Remarks on something that did happen. This doesn't scroll, so the player keeps their place.
pub fn remark(words: Str) { @text = words }

pub fn clear() { @text = "" }
