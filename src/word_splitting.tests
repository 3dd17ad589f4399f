// The text's words as a phrase, and then as a name.
fn both_ways(text: Str) -> Text {
  "{lower_words(text, :phrase).join(" ")} | {lower_words(text, :name).join(" ")}"
}

test both_ways {
  "gps_latDegS2ºW" => "gps lat deg s w | gps lat deg s w"
  "lat(s) (S)"     => "lat s | lat s"
  "caféSouth"      => "cafésouth | café south"
  "N's"            => "n's | n"
  "(N)'s"          => "n s | n"
  "lat[s]"         => "lat | lat s"
  "lat (s)"        => "lat s | lat"
}
