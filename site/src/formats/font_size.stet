// Reads the many ways in which HTML says how big some text is.
import html { Tag }
import html/css_syntax
import ../rules/post { TextSize }

pub const usual_pixels = 16.0
const semicolon = ascii_set(";")

pub type FontSize = pixels(F64) | times_parent(F64) | times_body(F64)

pub fn read(tag: Tag) -> FontSize? {
  for declaration in reverse css_syntax.split_outside(tag.get("style") else "", semicolon) {
    (name, some(value)) = declaration.cut(':') else continue
    if name.trim().equals_no_case_ascii("font-size") {
      return from_css(value.cut('!').0.trim().lower_ascii())
    }
  }

  // These are WordPress's classes, such as has-large-font-size.
  for class in (tag.get("class") else "").words() {
    if class.strip_suffix("-font-size") is some(name) { return from_css(name.trim_prefix("has-")) }
  }

  match tag.name {
    "big" => from_keyword("larger")
    "small" | "figcaption" => from_keyword("smaller")
    "font" => from_keyword(try tag.get("size"))
    else => none
  }
}

fn from_css(value: Str) -> FontSize? {
  if value.strip_suffix("px") is some(number) { return :pixels(try number.to_float()) }
  if value.strip_suffix("pt") is some(number) {
    return :pixels((try number.to_float()) * 4.0 / 3.0)
  }

  if value.strip_suffix("rem") is some(number) { return :times_body(try number.to_float()) }
  if value.strip_suffix("em") is some(number) { return :times_parent(try number.to_float()) }
  if value.strip_suffix("%") is some(number) {
    return :times_parent((try number.to_float()) / 100.0)
  }

  from_keyword(value)
}

table from_keyword(word: Str) -> FontSize? {
  "xx-small" or "x-small" or "small" or "1" or "2" or "-1" => :times_body(0.8)
  "medium" or "3"          => :times_body(1.0)
  "large" or "4" or "+1"   => :times_body(1.125)
  "x-large" or "5" or "+2" => :times_body(1.5)
  "xx-large" or "xxx-large" or "6" or "7" or "+3" => :times_body(2.0)
  "larger"                 => :times_parent(1.2)
  "smaller"                => :times_parent(0.83)
  else                     => none
}

pub fn nearest(times_body: F64) -> TextSize {
  if times_body < 0.88 { return :small }
  if times_body < 1.12 { return :normal }
  if times_body < 1.38 { return :large }
  if times_body < 1.75 { :larger } else { :huge }
}
