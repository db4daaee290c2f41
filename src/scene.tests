test "a cover is drawn quiet, rattling or burst on its own tile" {
  cover = each(0..town.cover_count)
  (strain, mark) = each((flood.Strain.quiet, '●'), (:rattling, '◐'), (:bursting, '○'))
  shift = Shift.new(1)
  var signs = shift.flood.signs()
  signs.strains[cover] = strain
  tile = town.covers[cover]
  row = draw(shift, signs, false).text().lines()[town.row_of(tile)].char_list()
  expect row[2 * town.column_of(tile)] == mark
}
