// A repair leaves words in their own WordPress column.
import ./helpers { repaired, shore, tight }

fn in_columns(columns: [Str]) -> Text {
  inside = columns.map(it => `<div class="wp-block-column">` + "{it}</div>")
  `<div class="wp-block-columns">` + inside.join("") + "</div>"
}

test "a typed list in each of two columns becomes a list in each" {
  expect tight(
    repaired(shore + in_columns(["<p>- Tent</p><p>- Stove</p>", "<p>- Rice</p><p>- Tea</p>"]))
  )
    == shore
      + in_columns(["<ul><li>Tent</li><li>Stove</li></ul>", "<ul><li>Rice</li><li>Tea</li></ul>"])
}

test "lines in other wrappers still become one list" {
  expect tight(repaired("{shore}<div>- Tent</div><div>- Stove</div>"))
    == "{shore}<div><ul><li>Tent</li><li>Stove</li></ul></div><div></div>"
}
