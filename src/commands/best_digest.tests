// The whole command, against a model that tries every subset.
import server/scenarios { read_file, run_command, write_file }
import /src/main { with_tool }
import /src/samples { SmallMark, mail }

// The numbers are small so that ties and exact fits are common.
type Sent { section: Size, words: Size, mark: SmallMark }
  where section < 3 and 1 <= words <= 4 and mark.points <= 3

type Week = List<Sent> where it.size <= 5
type SmallBudget = Size where 1 <= it <= 12

// Each item has its own word, so its text shows which item it is.
fn text_of(at: Size, item: Sent) -> Text { "item-{at} ".repeat(item.words).trim_end() }

// Tries every subset, and returns those that the spec allows.
fn allowed_subsets(sent: Week, budget: Size) -> List<List<Size>> {
  var subsets: List<List<Size>> = [[]]
  for at, item in sent {
    longer = subsets.map(subset => subset + [at])
    if item.mark is :must { subsets = longer } else if item.mark is not :skip { subsets += longer }
  }

  fitting = sent.filter(item => item.mark is not :skip and item.words <= budget)
  subsets.filter(subset => {
    1 <= subset.sum(at => sent[at].words) <= budget
      and fitting.all(item => subset.any(at => sent[at].section == item.section))
  })
}

test "from the mailbox to the clipboard, the digest is the best that's allowed" (
  sent: Week,
  budget: SmallBudget,
) with scenarios {
  with_tool(() => {
    var mailbox = "", sheet = ""
    for at, item in sent {
      mailbox.add(mail("[S{item.section}] Title {at}", text_of(at, item)))
    }

    write_file("mail", mailbox)
    listed = run_command("list mail").stdout
    for at, item in sent {
      line =
        listed.lines().first_where(one => one.ends_with("Title {at}")) else panic("it's listed")
      sheet.add(line.replace("?", item.mark.text) + "\n")
    }

    write_file("sheet", sheet)
    ran = run_command("pack mail -s sheet -b {budget}")
    allowed = allowed_subsets(sent, budget)
    digest = read_file("clipboard") else {
      expect allowed.is_empty() and ran.exit_code == 1
      return
    }

    // Each item that's in the digest is there once, whole, and below its own section's heading.
    var chosen = List<Size>()
    for section in digest.split_text("=== S").list()[1..] {
      for block in section.split_text("--- Title ").list()[1..] {
        at = block.first_bytes(1).to_int() else panic("a title has its item's number")
        expect section.starts_with("{sent[at].section} ===")
        expect block.trim_end() == "{at} ---\n\n{text_of(at, sent[at])}"
        chosen.push(at)
      }
    }

    expect allowed.has(chosen.sorted())
    expect chosen.sum(at => sent[at].mark.points)
      == allowed.map(subset => subset.sum(at => sent[at].mark.points)).max()
    expect ran.exit_code == 0
    expect ran.stdout.lines().last()
      == "Copied to the clipboard: {chosen.sum(at => sent[at].words)} of {budget} words."
  })
}

// What she leaves of an item, which may be her own. `place` orders the worksheet.
type Edit { left: Sent, is_own: Bool, is_in_capitals: Bool, place: u8 }
type Edits = List<Edit> where it.size <= 5

fn Edit.section_name(self) -> Text { "{if @is_in_capitals { "S" } else { "s" }}{@left.section}" }

// The draft that has just these items, where a section's first item places and spells it.
fn draft_of(edits: [Edit], chosen: [Size]) -> Text {
  var blocks = List<Text>()
  for first, one in edits {
    if edits[..first].any(earlier => earlier.left.section == one.left.section) { continue }
    members = chosen.filter(at => edits[at].left.section == one.left.section)
    if not members.is_empty() { blocks.push("=== {one.section_name()} ===") }
    for at in members {
      blocks.push("--- Title {at} ---\n\n{text_of(at, edits[at].left)}")
    }
  }

  blocks.join("\n\n") + "\n"
}

test "from a worksheet to the clipboard, the digest is the best for the words that she left" (
  drawn: Edits,
  budget: SmallBudget,
) with scenarios {
  edits = drawn.sorted_by(one => one.place)
  left: Week = edits.map(one => one.left)
  with_tool(() => {
    // The mail is in another order and another section, and has other words.
    var mailbox = "", sheet = ""
    for at, one in reverse edits {
      if not one.is_own {
        mailbox.add(mail("Reminder: Mail {at}", "Not to be printed"))
      }
    }

    write_file("mail", mailbox)
    listed = run_command("list --text mail").stdout.lines().map(line => copy line)
    for at, one in edits {
      id = listed.first_where(line => line.ends_with("Mail {at}"))?.words().get(2) else "new"
      sheet.add(
        "@@ {one.left.mark.text} {id} [{one.section_name()}] Title {at}\n{text_of(at, one.left)}\n"
      )
    }

    write_file("sheet", sheet)
    ran = run_command("pack mail -s sheet -b {budget}")
    expect read_file("sheet") == sheet and read_file("mail") == mailbox

    allowed = allowed_subsets(left, budget)
    digest = read_file("clipboard") else {
      expect allowed.is_empty() and ran.exit_code == 1
      return
    }

    chosen = allowed.first_where(subset => draft_of(edits, subset) == digest)
    expect ran.exit_code == 0 and chosen is not none
    expect chosen?.sum(at => left[at].mark.points)
      == allowed.map(subset => subset.sum(at => left[at].mark.points)).max()
  })
}
