import ./report { read_reports }
import ./source { split_words }

fn briefing_of(input: Str) -> Text {
  at = BriefingTime.read("2027-01-06T06:30") else panic("the time is valid")
  brief(read_reports(split_words(input)), at).text
}

fn listed(input: Str) -> List<Text> {
  list = briefing_of(input).cut_text("\n=== Set aside ===\n\n").1 else ""
  list.lines().map(line => copy line)
}

const message = "(SNOWTAM 0001\nEFHK\n01060500 04 5/5/5 WET/WET/WET SNOW\nTWY B POOR.)"

test "a repeat may have another envelope, and be laid out another way" {
  again = each(
    message.lower_ascii(),
    message.replace("\n", "  "),
    message.replace("WET SNOW", "WET\nSNOW"),
    message.replace(".)", "\n)"),
  )
  expect listed("{message}\nZCZC\nFF EADBZQZX\n060501 EFHKYNYX\n{again}\nNNNN")
    == ["line 8: EFHK, SNOWTAM 0001: repeat"]
}

test "a copy that differs by a word, a heading or its closing bracket isn't a repeat" {
  other = each(
    message.replace("TWY B", "TWY C"),
    "SWEF0001 EFHK 01060500\n{message}",
    message.trim_suffix(")"),
  )
  expect listed("{other}\n{message}") == [] and listed("{message}\n{other}") == []
}

test "a message that's set aside is listed by name, with none of its values or flags" {
  input = "SWEF0000 EFHK 01060400 COR (SNOWTAM 0000 EFHK 01060400 04 1/1/1 MUD/ICE/ICE) {message}"
  expect listed(input) == ["line 1: EFHK, SNOWTAM 0000: replaced"]
  expect not briefing_of(input).contains("MUD") and not briefing_of(input).contains("!!")
}
