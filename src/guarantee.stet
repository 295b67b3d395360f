// The spec's main rule, from the formula as staff wrote it to what's on the sheet's lines. It joins
// the claims of each stage, so it fails if one of them stops giving what the next relies on.
import ./figures { read_figures }
import ./lower { lower }
import ./meaning
import ./ratio
import ./syntax { Source }
import ./translate { translate }

pub proof fn following_the_sheet_gives_the_results(source: Source, typed: [Text]) {
  claim if translate(source) returns formula
      and lower(formula) returns sheet
      and read_figures(sheet.formula.inputs, typed) returns figures
      and sheet.fill(figures) returns written {
    spec wanted = meaning.results(source, figures)
    sheet.results.size == wanted.size and every index, line in sheet.results {
      written[line] is some(amount) and ratio.of(amount).is_same(wanted[index])
    }
  }
}
