// What a sheet of the board and a page of cards have in common. Lengths are in millimeters.
import markup
import unicode
import ./board { Board }

// The strip around a page's content, which has the labels and is cut off.
pub const border = 6

const font_size = 3.2
const max_title_columns = 45  // That leaves room for the label.

// An SVG picture of a page. Its top edge has the board's name and `label`, with DRAFT if the board
// isn't ready. `size` is that of the content, which has to place itself inside the border.
pub fn around(content: Html, size: (Int, Int), shown: Board, class: Str, label: Str) -> Html {
  (width, height) = (size.0 + 2 * border, size.1 + 2 * border)
  draft = if shown.is_ready { "" } else { "DRAFT · " }
  """
    <svg xmlns="http://www.w3.org/2000/svg" class="{class}" width="{width}mm" height="{height}mm" viewBox="0 0 {width} {height}" font-family="sans-serif" font-size="{font_size}" text-anchor="middle">
    <text x="{border}" y="4" text-anchor="start" font-weight="bold">{unicode.truncate(shown.title, max_title_columns)}</text>
    <text x="{width - border}" y="4" text-anchor="end">{draft}{label}</text>
    {content}</svg>

    """
}
