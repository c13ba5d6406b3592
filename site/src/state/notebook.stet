// All that the page saves. The linguist's own lists and the practice family are kept apart, so
// that inventing a family can never cost them real work.
import json { Json }
import ../invented/family { Family }
import ../rules/merging
import ../rules/study { Study }
import ../rules/word_lists { WordList }

// The ids of two languages, with the earlier one on the left.
pub data Sides { left: Int, right: Int }

pub data Notebook { own: Study, practice: Family, is_practising: Bool, sides: Sides? = none }
pub Notebook is Json

pub fn Notebook.new() -> Notebook {
  Notebook { own: Study(), practice: family.invent(family.first_seed), is_practising: true }
}

pub fn read(text: Str) -> Notebook? {
  var book = try json.try_decode<Notebook>(text)
  book.own.upgrade()
  book.practice.study.upgrade()
  book
}

pub fn Notebook.study(self) -> edit Study {
  if @is_practising { @practice.study } else { @own }
}

pub fn possible_sides(study: Study) -> List<Sides> {
  ids = study.languages.keys()
  ids.flat_map(left => ids.filter(right => right > left).map(right => Sides { left, right }))
}

// The two languages that were chosen, or the first two if either has gone.
pub fn Notebook.sides_to_compare(self) -> Sides? {
  possible = possible_sides(@study())
  if @sides is some(chosen) and possible.has(chosen) { chosen } else { possible.first() }
}

// Pasted lists are always the linguist's own, and the first two of them become the ones compared.
pub fn Notebook.add_lists(edit self, lists: [WordList]) {
  var ids = Set<Int>()
  for list in lists { ids.add(merging.add_list(list, edit @own)) }
  @turn_to(false)
  possible = possible_sides(@own)
  @sides = possible.first_where(sides => ids.has(sides.left) and ids.has(sides.right)) else @sides
}

pub fn Notebook.turn_to(edit self, is_practising: Bool) {
  if is_practising != @is_practising { (@is_practising, @sides) = (is_practising, none) }
}
