import ./samples { angle }

fn outcome(first: Int, second: Int, stated: Order?, convention: Order?) -> Text {
  match decide(angle(first), angle(second), stated, convention) {
    :settled(position, _, basis) => "{latitude_of(position)} by {basis.name}"
    :ambiguous(one, other) => "{latitude_of(one)} or {latitude_of(other)}"
    :out_of_range => "out of range"
  }
}

fn latitude_of(position: Position) -> F64 { position.latitude.to_degrees() else panic("in range") }

test outcome {
  40, -74, none, none                         => "40 or -74"
  90, -90, none, none                         => "90 or -90"
  40, 40, none, none                          => "40 or 40"
  40, -74, none, :latitude_first              => "40 by convention"
  40, -74, none, :longitude_first             => "-74 by convention"
  40, -74, :latitude_first, :longitude_first  => "40 by clues"
  -91, 37, none, :latitude_first              => "37 by range"
  90, -180, none, :longitude_first            => "90 by range"
  -122, 37, :latitude_first, :longitude_first => "out of range"
  91, 91, none, :latitude_first               => "out of range"
  0, 181, none, none                          => "out of range"
}
