import calls { Edit }
import tasks
import test_tabs
import unicode
import server/scenarios
import ./account
import ./finds
import ./items
import ./main { play }
import ./people
import ./scenes/resort { open_resort }
import ./scenes/staff { rename, signed_in }
import ./signatures
import ./sweeps

with scenarios

const taken = "Someone else goes by that name, or used to. Add an initial or a surname."

test "Ann can't pass as Bo, either before she finds something or afterward" with test_tabs {
  play(() => {
    resort = open_resort()
    hat = resort.lose("Hat", [resort.spa])
    for name in ["Bo", " bo", "B.O.", "Bo\u{200b}"] {
      expect rename(resort.ann, name) fails e and e.message == taken
    }

    expect rename(resort.ann, "\u{202e}oB\u{202c}") fails e
      and e.message == "A name can't be written backward."
    expect rename(resort.ann, "\u{3164}.") fails e
      and e.message == "A name needs a letter or a digit."
    resort.ann.send(Server.finds.report(hat, resort.spa, ""))
    tab = resort.ann.open_tab("/account")
    tab.type("Your name on the board", "Bo")
    tab.click("Change name")
    expect tab.is_visible(taken)
    expect resort.cleo.send(Server.items.one(hat)).history[0].text == "Ann found it in Spa"
  })
}

test "a name that's in the record stays with its person, who can go back to it" {
  play(() => {
    resort = open_resort()
    hat = resort.lose("Hat", [resort.spa])
    if each(true, false) {
      resort.bo.send(Server.finds.report(hat, resort.spa, ""))
    } else {
      _ = resort.bo.send(Server.sweeps.start(resort.spa))
    }

    rename(resort.bo, "Robert")
    expect rename(resort.ann, "Bo") fails e and e.message == taken
    inviting = Server.people.invite("Bo", "other@example.com", :attendant)
    expect resort.cleo.send(inviting) fails e and e.message == taken
    rename(resort.bo, "BO")
    rename(resort.bo, "Bo")
    rename(resort.ann, "Robert")
  })
}

test "an invitation holds its name until it's withdrawn, and can be sent again" {
  play(() => {
    manager = signed_in("admin")
    for _ in 0..2 {
      manager.send(Server.people.invite("Di", "id@example.com", :attendant))
    }

    corrected = Server.people.invite("Di", "di@example.com", :attendant)
    expect manager.send(corrected) fails e and e.message == taken
    mistakes = manager.send(Server.people.list()).filter(person => person.is_invited)
    expect mistakes.map(person => copy person.email) == ["id@example.com"]
    manager.send(Server.people.withdraw(mistakes[0].id))
    manager.send(corrected)
  })
}

test "of two people who take one name at once, just one gets it" {
  play(() => {
    resort = open_resort()
    attempts = [
      resort.ann.new_call(Server.account.rename(Edit.of("Ann", "Di"))),
      resort.bo.new_call(Server.account.rename(Edit.of("Bo", "Di"))),
    ]
    simulate(only: [], () => {
      replies = tasks.map_index(2, i => attempts[i].send())
      expect replies.count(reply => reply.status() == 200) == 1
      expect replies.count(reply => reply.contains(taken)) == 1
    })
  })
}

test "the name with the longest key can still sign a find" {
  play(() => {
    resort = open_resort()
    rename(resort.ann, "\u{fdfa}".repeat(100))
    resort.ann.send(Server.finds.report(resort.lose("Hat", [resort.spa]), resort.spa, ""))
  })
}

test "a second manager from the settings gets a name of their own" {
  var db = State()
  for id in ["a", "b", "c"] { set_for_new_manager(edit db, id) }
  expect db.names.all().values() == ["Manager", "Manager 2", "Manager 3"]
}

test "Ann can't pass as Bo by having the letters of oB drawn from right to left" {
  play(() => {
    resort = open_resort()
    expect rename(resort.ann, "\u{202b}o\u{200f}B\u{202c}") fails e
      and e.message == "A name can't be written backward."
  })
}

test "a name can't have any of Unicode's direction marks, but can be in a right-to-left script" {
  var db = State()
  ranges = unicode.property_ranges("Bidi_Control") else panic("Unicode has that property")
  for i in 0..ranges.size by 2 {
    for code in ranges[i]..=ranges[i + 1] { expect set(edit db, "ann", "o{Char(code)}B") fails _ }
  }

  for name in ["أحمد", "שרה", "علی\u{200c}رضا"] { set(edit db, "ann", name) }
}

test "Ann can't pass as Bo by spelling it with a Cyrillic o" {
  play(() => {
    expect rename(open_resort().ann, "B\u{43e}") fails e and e.message == taken
  })
}

// Each Latin letter is followed by the Cyrillic and Greek ones that are drawn just like it.
const twins = "AАΑ BВΒ CС EЕΕ HНΗ IІΙ JЈ KКΚ MМΜ NΝ OОΟ PРΡ SЅ TТΤ XХΧ YҮΥ ZΖ aа cс eе iі jј oоο pр sѕ xх yу ëё óό"

test "no mix of look-alike letters makes a new name" (picks: List<(u8, u8)>) {
  groups = twins.split(' ').list().map(group => group.chars.list())
  var real = "D", fake = "D", db = State()
  for (group, twin) in picks[..min(picks.size, 20)] {
    letters = groups[Int(group) % groups.size]
    real.push_char(letters[0])
    fake.push_char(letters[Int(twin) % letters.size])
  }

  set(edit db, "bo", real)
  expect not is_free_for(db, "ann", fake)
}

test "names that only sound alike are different" {
  var db = State()
  for name in ["Vera", "Вера", "Nina", "Нина", "Eleni", "Ελένη", "Zoe", "Zoë", "Ian", "Lan"] {
    expect set(edit db, name, name) succeeds
  }
}

test "Bo can't be ALİ beside Ali, or IŞIK beside Işık" {
  play(() => {
    resort = open_resort()
    rename(resort.ann, "Ali")
    rename(resort.cleo, "Işık")
    for name in ["ALİ", "IŞIK"] {
      expect rename(resort.bo, name) fails e and e.message == taken
    }

    rename(resort.ann, "ALİ")
  })
}

// An earlier release let Ann be Işık and Bo be IŞIK.
fn with_twins() -> State {
  var db = State()
  for (id, name) in [("ann", "Işık"), ("bo", "IŞIK")] { db.names.put(id, name) }
  db
}

test "two who already have one name keep their own spellings, and can't take each other's" {
  db = with_twins()
  expect is_free_for(db, "ann", "Işık") and is_free_for(db, "bo", "IŞIK")
  expect not is_free_for(db, "ann", "IŞIK") and not is_free_for(db, "bo", "Işık")
}

test "once both have signed, each spelling stays reserved for its own signer" {
  var db = with_twins()
  for id in ["ann", "bo"] { _ = signatures.sign(edit db, id, none) }
  set(edit db, "ann", "Ann")
  expect not is_free_for(db, "ann", "Işık")
  set(edit db, "bo", "Bo")

  takers = ["Işık", "IŞIK", "İŞİK"].map(name => {
    ["ann", "bo", "cleo"].filter(id => is_free_for(db, id, name)).join(" ")
  })

  expect takers == ["ann", "bo", ""]
}

pub const mixed =
  "A word in a name can't mix Latin letters with Greek or Cyrillic ones, since some look alike."

test "nobody takes a name with a Greek or Cyrillic letter among Latin ones, or is invited under it" {
  play(() => {
    resort = open_resort()
    for name in ["\u{3f9}leo", "\u{3f9}\u{200b}leo", "E\u{3bd}a", "L\u{3c5}is", "\u{474}ic"] {
      expect rename(resort.bo, name) fails e and e.message == mixed
      inviting = Server.people.invite(name, "new@example.com", :attendant)
      expect resort.cleo.send(inviting) fails e and e.message == mixed
    }

    expect resort.cleo.send(Server.people.list()).size == 4
    for name in ["Ελένη", "Ольга K"] { rename(resort.bo, name) }
  })
}

fn chars_with(property: Str) -> List<Char> {
  ranges = unicode.property_ranges(property) else panic("Unicode has that property")
  var found = List<Char>()
  for i in 0..ranges.size by 2 {
    for code in ranges[i]..=ranges[i + 1] { found.push(Char(code)) }
  }

  found
}

fn refusal_of(name: UserName) -> Text? {
  var db = State()
  set(edit db, "ann", name) catch e { return Text(e.message) }
  none
}

test "no Greek or Cyrillic letter can share a word with a Latin one, though it can have its own" {
  for c in (chars_with("Greek") + chars_with("Cyrillic")).filter(unicode.is_letter) {
    for name in ["{c}leo", "Cl{c}o", "Bo Cle{c}", "{c}2b", "{c}\u{ff4c}", "{c}\u{1d5c5}"] {
      expect refusal_of(name) == mixed
    }

    for name in ["Cleo {c}", "{c}-Cleo", "Вера{c}"] { expect refusal_of(name) is none }
  }

  for c in chars_with("Latin").filter(unicode.is_letter) {
    expect refusal_of("Вер{c}") == mixed and refusal_of("Вера {c}") is none
  }
}

test "nothing that's invisible ends a word, and nor does an accent" {
  marks = chars_with(each("Default_Ignorable_Code_Point", "Cf", "Cc", "Mn"))
  for c in marks.filter(it => not it.is_space()) { expect refusal_of("\u{3f9}{c}leo") is not none }
}

test "a mixed name from an earlier release can be kept, but not taken up again" {
  var db = State()
  db.names.put("ann", "\u{3f9}leo")
  _ = signatures.sign(edit db, "ann", none)
  set(edit db, "ann", "\u{3f9}leo")
  expect set(edit db, "ann", "\u{3f9}LEO") fails _
  set(edit db, "ann", "Ann")
  expect set(edit db, "ann", "\u{3f9}leo") fails _
}
