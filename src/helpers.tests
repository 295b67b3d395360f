// Takes a formula's text through the program's stages, for the tests of each stage.
import ./formula { Formula }
import ./lower { lower }
import ./number { Number }
import ./sheet { Sheet }
import ./syntax { Mistake }
import ./translate { translate }

pub fn formula_of(text: Str) -> Formula { translate(syntax.parse(text)) }

pub fn sheet_of(text: Str) -> Sheet { lower(formula_of(text)) }

// What's written on each line. There's a figure for each input, with spaces between them.
pub fn follow(sheet: Sheet, figures: Str) -> List<Number?> {
  sheet.fill(figures.words().map(figure => number.read(figure)))
}

// How much a complaint quotes of the text that its mistake points to.
pub type Excerpt = nothing | eight_bytes | up_to_brace

// A formula with a gap, so that a test only has to write the part that it's about.
pub data Template { opening: Text, closing: Text = "", excerpt: Excerpt = :nothing }

pub fn Template.text(self, middle: Str) -> Text { @opening + middle + @closing }

pub fn Template.sheet(self, middle: Str) -> Sheet { sheet_of(@text(middle)) }

// What's written on each line, with _ for one that's skipped.
pub fn Template.filled(self, middle: Str, figures: Str) -> Text {
  written = follow(@sheet(middle), figures)
  written.map(line => if line is some(value) { number.text(value) } else { "_" }).join(" ")
}

// Why the formula can't be read or translated.
pub fn Template.complaint(self, middle: Str) -> Text {
  _ = formula_of(@text(middle)) catch mistake { return @describe(middle, mistake) }
  "no mistake"
}

pub fn Template.describe(self, middle: Str, mistake: Mistake) -> Text {
  text = @text(middle)
  match @excerpt {
    :nothing => mistake.message
    :eight_bytes => "{mistake.message} @{text[mistake.at..].first_bytes(8)}"
    :up_to_brace => "{mistake.message} @{text[mistake.at..].cut('}').0}"
  }
}
