// Draws SVG pages and reads them back, for the tests of the sheet, the ruler and the chart.
import ./paint
import ./preview { Preview }
import ./samples { sample_preview }
import ./sheet

pub fn page_of(preview: Preview) -> Text {
  sheet.svg(preview, paint.paint(preview, preview.plan.glaze.palette())).replace("\u{a0}", " ")
}

pub fn page_for(more_lines: Str) -> Text { page_of(sample_preview(more_lines)) }

// Each of the page's elements with this name, up to the next tag.
pub fn elements(page: Str, name: Str) -> List<Text> {
  page.replace("'", "\"").split('<').filter(tag => tag.starts_with("{name} ")).map(tag => "{tag}")
}

// The numbers in one of an element's attributes.
pub fn numbers(element: Str, attribute: Str) -> List<F64> {
  (_, some(rest)) = element.cut_text(" {attribute}=\"") else panic("it has that attribute")
  rest.cut('"').0.split_in(ascii_set(" ,()")).filter_map(word => word.to_float())
}

pub fn number(element: Str, attribute: Str) -> F64 { numbers(element, attribute)[0] }

pub fn label(page: Str, anchor: Str, words: Str) -> Text {
  elements(page, "text").first_where(text => text.ends_with("text-anchor=\"{anchor}\">{words}"))
    else panic("the page has that label")
}

pub fn is_near(a: F64, b: F64) -> Bool { (a - b).abs() < 0.6 }

// A label's baseline is this far below the height that it marks.
pub const baseline = 4.0
