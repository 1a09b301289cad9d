// The standard remarks, written from generated values, with what each should be shown as and where.
// The expected text comes from none of the decoder's code.

// Every aerodrome has the same runways, so that a line which strays finds a runway to go under.
pub const runway_ends = [("09L", "27R"), ("09R", "27L"), ("18", "36")]

pub type RunwayIndex = Int where 0 <= it < 3
type Length = Int where 100 <= it <= 9999
type Meters = Int where 1 <= it <= 99

table Side | letters: Str | meaning: Str {
  left     | "L"          | "left"
  right    | "R"          | "right"
  both     | "LR"         | "left and right"
}

table Snowbank | written: Str {
  apart        | "SNOW BANK"
  apart_plural | "SNOW BANKS"
  joined       | "SNOWBANK"
  plural       | "SNOWBANKS"
}

table Name | written: Str {
  letter   | "B"
  number   | "2"
  compass  | "WEST"
  several  | "A1, C AND D"
  long     | "CARGO EAST 12"
}

data Offset { side: Side, meters: Meters }

fn Offset.written(self) -> Text { "{@side.letters}{@meters.zero_pad(2)} FM CL" }

fn Offset.meaning(self) -> Text { "{@meters} m {@side.meaning} of the centerline" }

type RunwayRemark =
  | reduced(Length)
  | drifting_snow
  | loose_sand
  | treated
  | snowbank(Snowbank, Offset)
  | adjacent(Snowbank)

pub type SampleRemark =
  | runway(index: RunwayIndex, is_far_end: Bool, RunwayRemark)
  | drifting_snow
  | all_aprons(is_plural: Bool)
  | apron(is_abbreviated: Bool, Name)
  | all_taxiways(is_plural: Bool)
  | taxiway(Name)
  | taxiway_snowbank(Name, Snowbank, Offset?)

pub type Place = runway(index: Int, is_far_end: Bool) | aprons | taxiways | whole_aerodrome

pub data Example { written: Text, meaning: Text, place: Place }

pub fn SampleRemark.example(self) -> Example {
  match self {
    :runway(index, is_far_end, remark) => {
      (near, far) = runway_ends[index]
      (written, meaning) = remark.texts()
      end = if is_far_end { far } else { near }
      example(:runway(index, is_far_end), "RWY {end} {written}", meaning)
    }
    :drifting_snow => example(:whole_aerodrome, "DRIFTING SNOW", "Drifting snow")
    :all_aprons(is_plural) =>
      example(:aprons, "ALL APRON{if is_plural { "S" } else { "" }} POOR", "All aprons: poor")
    :apron(is_abbreviated, name) => {
      keyword = if is_abbreviated { "APN" } else { "APRON" }
      example(:aprons, "{keyword} {name.written} POOR", "Apron {name.written}: poor")
    }
    :all_taxiways(is_plural) =>
      example(:taxiways, "ALL TWY{if is_plural { "S" } else { "" }} POOR", "All taxiways: poor")
    :taxiway(name) => example(:taxiways, "TWY {name.written} POOR", "Taxiway {name.written}: poor")
    :taxiway_snowbank(name, snowbank, offset) => {
      var written = "TWY {name.written} {snowbank.written}"
      var meaning = "Taxiway {name.written}: snowbank"
      if offset is some(position) {
        written.add(" {position.written()}")
        meaning.add(" {position.meaning()}")
      }

      example(:taxiways, written, meaning)
    }
  }
}

fn example(place: Place, written: Str, meaning: Str) -> Example {
  Example { written, meaning, place }
}

// Returns the remark as it's written, and then as it should be shown.
fn RunwayRemark.texts(self) -> (Text, Text) {
  match self {
    :reduced(length) => ("REDUCED TO {length}", "Landing distance available reduced to {length} m")
    :drifting_snow => ("DRIFTING SNOW", "Drifting snow")
    :loose_sand => ("LOOSE SAND", "Loose sand")
    :treated => ("CHEMICALLY TREATED", "Chemically treated")
    :snowbank(snowbank, offset) =>
      ("{snowbank.written} {offset.written()}", "Snowbank {offset.meaning()}")
    :adjacent(snowbank) => ("ADJ {snowbank.written}", "Snowbanks next to the runway")
  }
}

// Plain-language remarks, which have to be shown whole and as written. Most hold words that would
// pass for a standard remark or a header, if a line break were allowed to cut them off.
pub table FreeText | written: Str                         | runway: Int? | names_apron: Bool {
  plowing          | "Plowing until 0300."                | none         | false
  denied           | "NO DRIFTING SNOW."                  | none         | false
  forecast         | "EXPECT DRIFTING SNOW."              | none         | false
  qualified        | "RWY 27L HEAVY DRIFTING SNOW."       | 1            | false
  feet             | "RWY 09L REDUCED TO 4500 FT."        | 0            | false
  friction         | "RWY18 FRICTION 35 40 38."           | 2            | false
  exception        | "ALL TWYS POOR EXC TWY A."           | none         | false
  short_words      | "APRON WEST WORK AREA CLSD."         | none         | true
  both             | "RIDGES BTN APN 2 AND RWYS 09L/27R." | 0            | true
  reference        | "SEE NEXT SNOWTAM (DUE 0400) LATER." | none         | false
  like_address     | "TWY FF SLIPPERY."                   | none         | false
}
