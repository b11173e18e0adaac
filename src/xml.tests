// Lists a document's tags, with "!" where it turns out to be broken.
fn outline(document: Str) -> Text {
  var reader = Reader(document), text = ""
  while (reader.next_tag() catch _ { return text + "!" }) is some(tag) {
    match tag {
      :open(element) => text.add("{element.name.utf8_lossy()}({element.attribute("n")}")
      :close => text.add(")")
    }
  }

  text
}

test outline {
  ""                                        => ""
  `<a n="1"><b n = '2' />text</a >`         => "a(1b(2))"
  `<?xml version="1.0"?><!DOCTYPE a><a/>`   => "a()"
  `<a><!-- <b/> --><![CDATA[</a><b>]]></a>` => "a()"
  `<a nn="no" n="x > 'y'"/>`                => "a(x > 'y')"
  `<a><b/>`                                 => "a(b()!"
  `<a><b n="1`                              => "a(!"
  `<a><![CDATA[</a>`                        => "a(!"
  `<a><b></a>`                              => "a(b(!"
  `<a n=1/>`                                => "!"
  `</a>`                                    => "!"
}

test unescape {
  "&lt;&gt;&quot;&apos;"      => `<>"'`
  "&amp;lt;"                  => "&lt;"
  "&#233;&#xE9;"              => "éé"
  "a & b &nbsp; &#xD800; &#;" => "a & b &nbsp; &#xD800; &#;"
}
