// Reads what a picture shows, for the tests. This goes by its elements' classes, and
// test/read_picture.py checks where they are on the page.

// Each name on the number line and then its average rank, with the best first.
pub fn placed(picture: Str) -> List<Text> {
  texts_by_element(picture, ["method"]).map(texts => texts.join(" "))
}

// The numbers along the line.
pub fn ticks(picture: Str) -> List<Text> {
  texts_by_element(picture, ["tick"]).map(texts => texts.join(" "))
}

// Each name in the grid and then its mean score, from the top.
pub fn means(picture: Str) -> List<Text> {
  texts_by_element(picture, ["row"]).map(texts => texts.join(" "))
}

// A cell's class is its verdict. It shows a record, and then a p-value.
const cell_classes: List<Text> = ["better", "worse", "not_shown_to_differ"]

// These go along each of the grid's rows in turn, as do the p-values.
pub fn records(picture: Str) -> List<Text> {
  texts_by_element(picture, cell_classes).map(texts => texts[0])
}

pub fn p_values(picture: Str) -> List<Text> {
  texts_by_element(picture, cell_classes).map(texts => texts[1])
}

// For each element of these classes, returns the texts from there to the next element that has a
// class, or to the end of a group.
fn texts_by_element(picture: Str, classes: [Text]) -> List<List<Text>> {
  picture.split_text(" class='")
    .filter(element => classes.any(class => element.starts_with("{class}'")))
    .map(element => texts_in(element.cut_text("</g>").0))
}

fn texts_in(markup: Str) -> List<Text> {
  pieces = markup.split_text("</text>").list()
  pieces[..pieces.size - 1].map(piece => "{piece.cut_last('>').1 else panic("a text has a tag")}")
}
