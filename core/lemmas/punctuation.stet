// How `bears` compares with std's plainer search.

part of punctuation

pub proof fn a_borne_mark_is_there(text: [u8], side: Side, mark: [u8], looks_past: [Char]) {
  claim if bears(text, side, mark, looks_past) { text.contains(mark) }

  prove every at in 0..=text.size {
    (if is_last(text, mark, at, looks_past) { appears_at(text, mark, at - mark.size) })
      and (if is_first(text, mark, at, looks_past) { appears_at(text, mark, at) })
  }
}
