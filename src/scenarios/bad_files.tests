// Files of readings and offset tables that are malformed or cut short.
import server/scenarios { CommandResult, run_command, write_file }
import ./helpers { first_readings, later_readings, output_of, refusal, with_store }
import ./stations { settled }

test "a file with one bad line loads nothing" with scenarios {
  with_store(() => {
    expect run_command("load s -", input: "{later_readings}2026-05-01T00:00:00Z,1\n")
      == refusal("-, line 6: an earlier line has another value for 2026-05-01T00:00:00Z")
    expect output_of("export s") == first_readings
  })
}

fn no_line_break(name: Str, line: Int) -> CommandResult {
  refusal(
    "{name}, line {line}: this line has no line break, so the file may be cut short: if it's "
      + "whole, add one"
  )
}

test "a feed that's cut short doesn't overwrite a good reading" with scenarios {
  with_store(() => {
    feed =
      "time,value\n2026-10-25T10:00:00Z,3.3\n2026-10-25T11:00:00Z,-12.5\n2026-10-25T22:30:00Z,4\n"
    write_file("feed.csv", feed.replace("\n", "\r\n"))
    _ = output_of("init t")
    expect output_of("load t feed.csv") == "3 added, 0 corrected, 0 unchanged\n"

    cut = "time,value\n2026-10-25T09:00:00Z,7\n2026-10-25T10:00:00Z,3.3\n2026-10-25T11:00:00Z,-1"
    expect run_command("load t -", input: cut) == no_line_break("-", 4)
    write_file("flagged.csv", "time,value,flag\n2026-10-25T12:00:00Z,5,ok")
    expect run_command("load t flagged.csv") == no_line_break("flagged.csv", 2)
    expect output_of("export t") == feed
  })
}

fn several_lines(name: Str, line: Int) -> CommandResult {
  refusal("{name}, line {line}: a cell runs over several lines")
}

test "ditto marks don't give a time another line's value or offset" with scenarios {
  with_store(() => {
    write_file(
      "ditto.csv",
      """
        time,note,value
        2026-10-25T00:00:00Z,icing,1
        2026-10-25T01:00:00Z,",2
        2026-10-25T02:00:00Z,",3

        """,
    )
    expect run_command("load s ditto.csv") == several_lines("ditto.csv", 3)

    noted = "time,value,note\r\n2026-10-25T00:00:00Z,1,\"icing,\r\nthen a thaw\""
    expect run_command("load s -", input: "{noted}\r\n") == several_lines("-", 2)
    expect run_command("load s -", input: noted) == no_line_break("-", 3)
    expect output_of("export s") == first_readings

    write_file(
      "table.csv",
      """
        from,offset,note
        2025-10-26T01:00:00Z,+01:00,by decree
        2026-03-29T01:00:00Z,+02:00,"
        2026-10-25T01:00:00Z,+01:00,"
        2027-03-28T01:00:00Z,end,

        """,
    )
    for command in ["query s", "degree-days s --base 18"] {
      expect run_command("{command} --offsets table.csv --from 2026-10-25 --to 2026-10-25")
        == several_lines("table.csv", 3)
    }
  })
}

test "a quoted cell on one line may hold commas and quotes" with scenarios {
  with_store(() => {
    lines = [
      `time,note,value`,
      `2026-10-25T00:00:00Z,"icing, ""heavy""",1`,
      `"2026-10-25T01:00:00Z","""","2"`,
      `2026-10-25T02:00:00Z,"""",3`,
      `2026-11-02T00:00:00Z,"",4`,
    ]
    expect output_of("load s -", "{lines.join("\r\n")}\r\n")
      == "4 added, 0 corrected, 0 unchanged\n"

    table_lines = [
      `from,offset,note`,
      `2025-10-26T01:00:00Z,+01:00,by decree`,
      `2026-03-29T01:00:00Z,+02:00,""""`,
      `2026-10-25T01:00:00Z,+01:00,"back, at ""03:00"""`,
      `2027-03-28T01:00:00Z,end,`,
    ]
    write_file("table.csv", "{table_lines.join("\n")}\n")
    dates = "--offsets table.csv --from 2026-10-25 --to 2026-10-25"
    expect run_command("degree-days s {dates} --base 18 --max-gap 21:00")
      == settled(["2026-10-25,1,16,0,2,,"])
  })
}
