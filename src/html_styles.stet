// What a page's styles do to its text. README.md says which of them are followed.
import html
import html/appearance { HidingProperty, StyleSheet }
import html/css_syntax
import html/specificity

// What an element's own styles say. If one is none, the element has its usual or inherited value.
pub data Style {
  is_displayed: Bool?,
  is_visible: Bool?,
  keeps_line_breaks: Bool?,
  is_struck: Bool,
  is_block: Bool,
}

// The `<style>` elements so far. `winners` has the strongest rule that hides or shows, for each
// property and each selector like "p", ".old", "#z" or "p.old". "" stands for "*".
pub type Styles { sheet: StyleSheet, winners: Map<(Text, HidingProperty), Rule> }

// Of two rules, the one with the greater rank wins. `shows` is none if the rule may or may not
// apply.
data Rule { is_important: Bool, specificity: Int, position: Int, shows: Bool? }

fn Rule.rank(self) -> (Bool, Int, Int) { (@is_important, @specificity, @position) }

pub fn Styles.new() -> Styles { Styles { sheet: StyleSheet.new(), winners: Map() } }

pub fn Styles.add(edit self, css: Str, media: Str) {
  known = @sheet.showings.size
  @sheet.add_with_showings(css, media)
  for position in known..@sheet.showings.size {
    (selector, showing) = @sheet.showings[position]
    (simple, is_whole) = simplified(selector)

    // Any other selector hides nothing, but may be what shows a line, which mustn't be lost.
    if not is_whole and showing.hides { continue }
    rule = Rule {
      is_important: showing.is_important,
      specificity: specificity.of(selector),
      position,
      shows: if is_whole { not showing.hides } else { none },
    }

    edit winner = @winners.get_or_insert((simple, showing.property), rule)
    if rule.rank() > winner.rank() { winner = rule }
  }
}

const combinators = ascii_set(" \t\n>+~")

// Returns the tag and the first class or id that the selector asks of its element, and whether
// that's all that it asks.
fn simplified(selector: Str) -> (Text, Bool) {
  parts = css_syntax.split_outside(selector, combinators)
  own = (parts.last() else "").trim_prefix("*")
  tag_end = css_syntax.name_size(own)
  end = if own.get(tag_end) is some('.' | '#') {
    tag_end + 1 + css_syntax.name_size(own[tag_end + 1..])
  } else {
    tag_end
  }

  (own[..tag_end].lower_ascii() + own[tag_end..end], parts.size == 1 and end == own.size)
}

pub fn Styles.of(self, tag: html.Tag) -> Style {
  of_class = @sheet.style_for(tag.name, tag.get("class") else "")
  style = appearance.read_style(tag.get("style") else "", tag.get("hidden"), of_class)
  own = appearance.read_showings(tag.get("style") else "")
  selectors = if @winners.is_empty() { [] } else { selectors_for(tag) }
  Style {
    is_displayed: @shows(:display, selectors, own) else style.is_displayed,
    is_visible: @shows(:visibility, selectors, own),
    keeps_line_breaks: style.keeps_line_breaks,
    is_struck: style.is_struck,
    is_block: style.is_block,
  }
}

// An element's own declaration wins, unless only the sheet's is important.
fn Styles.shows(
  self,
  property: HidingProperty,
  selectors: [Text],
  own: [appearance.Showing],
) -> Bool? {
  rules = selectors.filter_map(selector => @winners.get((selector, property)))
  winner = rules.max_by(rule => rule.rank())
  showing = own.first_where(showing => showing.property == property) else return (try winner).shows
  if winner is some(rule) and rule.is_important and not showing.is_important {
    return rule.shows else (not showing.hides)
  }

  not showing.hides
}

// The simple selectors that pick out the element.
fn selectors_for(tag: html.Tag) -> List<Text> {
  var marks = (tag.get("class") else "").words().map(class => ".{class}")
  marks.push("")
  if tag.get("id") is some(id) { marks.push("#{id}") }
  marks.map(mark => "{tag.name}{mark}") + marks
}

test "any style sheet can be read" (selector: Text, css: Text) {
  var styles = Styles()
  styles.add("{selector} \{ display: block } {css}", "")
}
