// Reads a printout back as a tree of elements, so that tests can look at what a family would see.
import html
import ./board { Board }
import ./printout { Printout }

// `text` has all the words inside the element, without their tags.
pub data Element { tag: html.Tag, text: Text = "", children: List<Element> = [] }

pub fn printed(shown: Board) -> Element {
  var open: List<Element> = [Element { tag: html.Tag { name: "page" } }]
  for token in html.tokens(Printout.of(shown).html) {
    match token {
      :start(tag) => {
        open.push(Element { tag })
        if tag.is_self_closing or html.is_void(tag.name) { close(edit open, tag.name) }
      }
      :end(name) => close(edit open, name)
      :text(text) => open[open.size - 1].text.add(text)
      :comment(_) => {}
    }
  }

  expect open.size == 1
  open[0]
}

fn close(edit open: List<Element>, name: Str) {
  closed = open.pop() else panic("the page is always open")
  expect closed.tag.name == name
  edit parent = open[open.size - 1]
  parent.text.add(closed.text)
  parent.children.push(closed)
}

// The outermost elements with this name that are inside this one.
pub fn Element.all(self, name: Str) -> List<Element> {
  @children.flat_map(child => if child.tag.name == name { [child] } else { child.all(name) })
}

pub fn Element.only(self, name: Str) -> Element {
  found = @all(name)
  expect found.size == 1
  found[0]
}
