fn page(text: Str) -> Text { svg(lesson.of("input: r\noutput: y\n{text}")) }

// Returns the text of each element of a class, in order.
fn contents(svg: Str, class: Str) -> List<Text> {
  svg.split_text("class='{class}'").list()[1..].map(it => copy (it.cut('>').1 else "").cut('<').0)
}

test "each stage has its picture and its formulas" {
  drawn = page("e = r - m\nu = K*e\ny = G*u\nm = H*y")
  pictures = drawn.split_text("class='diagram'").list()[1..]
  expect pictures.map(it => it.count("class='block'")) == [3, 2, 1]
  expect pictures.map(it => it.count("class='sum'")) == [1, 1, 0]
  expect pictures.map(it => it.count("class='next'")) == [2, 2, 0]
  expect pictures[0].contains("aria-label='e = r - m'")
  expect pictures[1].contains("aria-label='T1 = K*G = G*K'")
  expect pictures[2].contains("aria-label='T2 = T1/(1 + T1*H) = G*K/(1 + G*H*K)'")
  expect pictures[2].contains("aria-label='y/r = G*K/(1 + G*H*K)'")
}

test "the signs are drawn as they're written" {
  expect contents(page("e = r - y\ny = G*e"), "sign") == ["+", "−"]
  expect contents(page("e = -r + y\ny = G*e"), "sign") == ["−", "+"]
  expect contents(page("e = -r - y\ny = G*e"), "sign") == ["−", "−"]
}

test "a kept signal is marked in every picture" {
  pictures = page("keep: e\ne = r - H*y\ny = G*e")
    .split_text("class='diagram'")
    .map(it => it.count("class='kept'"))
  expect pictures == [1, 1, 1, 1]  // The first is the legend.
}

test "a wire hops only where it crosses another" {
  expect not page("e = r - y\nu = K*e - F*y\ny = G*u").contains("A5 5")
  interlocked = page("a = r - c\nb = G*a - y\nc = P*b\ny = Q*c")
  expect interlocked.split_text("class='diagram'").list()[1].count("A5 5") == 1
}

test "a title can't break the file" {
  drawn = page("title: <b>R&D</b> \u{1}\ny = G*r")
  expect drawn.contains("<title>&lt;b&gt;R&amp;D&lt;/b&gt; \u{fffd}</title>")
    and not drawn.contains("<b>")
}
