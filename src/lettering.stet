// Fits a line of text into the room that it has. The reader's browser chooses the font, so this
// allows for the widest of the likely ones.
import unicode

// In hundredths of the type's size, rounded up. Each is the widest of DejaVu Serif, Liberation
// Serif (as Times) and Liberation Sans (as Helvetica), with more for J and a few signs in Georgia,
// and where kerning spreads a pair such as TT.
const widths: List<(Int, Text)> = [
  (28, "'"),
  (32, " \u{a0},.ijl·ıіј"),
  (35, ":;¦ŀł‘‚"),
  (38, "-f|ſ"),
  (41, "!()I[]t¡²³¹ľŧΙιІ’"),
  (48, "\"/\\rªºť"),
  (52, "*J`s¨°´¸΄εЈѕ”"),
  (55, "zζгзьґ“„"),
  (58, "?cvxy§¯ĳβξςτвстхэєΊ"),
  (61, "aekoðĸγδηθνορυχабеоу•"),
  (64, "0123456789$\{}¢£¤¥«¶»¿øκλЗдклъяђ€"),
  (65, "bdghnpqu"),
  (67, "L_µßþđħĿŁŋŦΤμГТинпрцчћџ–"),
  (70, "FPSTZÞΓΖΡαπσЅРЬҐ"),
  (73, "AEVXYΑΔΕΛΞΣΥΧφЕУХ"),
  (76, "BKΒΚАБВ"),
  (79, "CRψЄКСЧЭм"),
  (82, "DGOQÐØĐĲΘΟΦωДОЪЯы"),
  (85, "#+<=>U^~¬±×÷ŊΩЛФф"),
  (88, "HNwĦŉΗΝΠΨЂЋЏИНПЦюњ"),
  (94, "&æƠỚỜỞỠỢΈΎжшщљ"),
  (100, "%m¼½¾©®œŵǣЫ…"),
  (103, "@MWÆΜМ—"),
  (115, "ŒΉЉЊЖШЩ"),
  (120, "Ю"),
]

// Accents add nothing up to Latin Extended-A. Later letters may come from another, wider font.
const last_common_letter = '\u{17f}'
const rare_accent_width = 3
const east_asian_width = 100

// A Greek capital's breathings and grave accent stand beside it, and not above.
const side_marks = "\u{300}\u{313}\u{314}"
const side_marks_width = 36

// This is enough for an emoji, which is wider than a W.
const other_width = 130

// These reach past their own width, by up to half of the allowance. That shows at a line's ends.
const overhanging = "JKRVfjkÆďĥīĴĵĶķĸľŀŔŖŘſΚЂЈЋј"
const overhang_allowance = 22

// Returns the usual size if the line fits in the room, and otherwise the largest at which it does.
pub fn size_to_fit(line: Str, room: Size, usual: Size) -> Int {
  claim result * width(line) <= room * 100
  claim result == usual or (result < usual and (result + 1) * width(line) > room * 100)

  needed = width(line)
  if usual * needed <= room * 100 { usual } else { room * 100 / needed }
}

pub type Spacing = | preserve

// The xml:space that shows a line as typed. Without it, a browser shows several spaces as one.
pub fn spacing(line: Str) -> Spacing? {
  if line.contains("  ") { :preserve } else { none }
}

// In hundredths of the type's size.
pub fn width(line: Str) -> Int {
  letters = unicode.nfc(line).char_list()
  ends = letters.first_items(1) + letters.last_items(1)
  overhang = if ends.any(end => overhanging.contains("{end}")) { overhang_allowance } else { 0 }
  letters.sum(letter => letter_width(letter)) + overhang
}

fn letter_width(letter: Char) -> Int {
  if listed_width(letter) is some(listed) { return listed }
  if unicode.is_letter(letter) and unicode.char_width(letter) == 2 { return east_asian_width }

  parts = unicode.nfd("{letter}").char_list()
  listed = listed_width(parts[0]) else return other_width
  if parts[0] is 'Α'..='Ω' and parts.any(part => side_marks.contains("{part}")) {
    return listed + side_marks_width
  }

  if letter <= last_common_letter { listed } else { listed + rare_accent_width }
}

fn listed_width(letter: Char) -> Int? {
  (listed, _) = try widths.first_where(((_, letters)) => letters.contains("{letter}"))
  listed
}
