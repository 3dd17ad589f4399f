// The runs that have a figure, with a bar between them.
fn runs_of(text: Str) -> Text {
  var at = 0, runs = List<Text>()
  while at < text.size {
    run = read_run(text, edit at)
    if run.any(token => token is :half(_)) {
      runs.push(run.map(token => describe(text, token)).join(" "))
    }
  }

  runs.join(" | ")
}

fn describe(text: Str, token: Token) -> Text {
  match token {
    :half(half) => "<{text[half.start()..half.end()]}>"
    :clue(clue) => text[clue.start..clue.end]
    :heading(heading) => heading.order.name
    :connector(connector) => connector.name
  }
}

test runs_of {
  "at 40.7N, 74.0W today"         => "<40.7> N comma <74.0> W"
  "N40.7E74.0"                    => "N <40.7> E <74.0>"
  "Lat: 40°\r\nLon: -74°"         => "Lat: <40°> line_break | Lon: <-74°>"
  "1.5\n\n2.5 or 3.5"             => "<1.5> line_break | <2.5> | <3.5>"
  "(1.5 to 2.5 - 3.5)"            => "bracket <1.5> to_word <2.5> dash <3.5> bracket"
  "Bob's 40.7"                    => "<40.7>"
  "位置40.7\u{ff0c}-74.0"         => "<40.7> comma <-74.0>"
  "camp\u{2014}40.7"              => "<40.7>"
  "here...40.7"                   => "<40.7>"
  "camp--40.7 camp-40.7 .5"       => ""
  "$1.50 2.5km 3.5 km 20°C 21° F" => ""
  "v1.2 1.2.3 A4 10.0.0.1 1.5e-3" => ""
  "https://a.example/?q=40.7,-74" => ""
}
