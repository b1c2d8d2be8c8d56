// Music symbols, drawn as paths so that the page needs no music font. Staff lines are 10 apart. A
// clef's origin is on the middle line, and any other symbol's is on its own line or space.
import markup

pub const treble_clef: Html = """
  <path d="M2.5 -35C-2 -31 -3 -24 -2 -17L5 28C6 37 -4 38 -6 32" fill="none" stroke="#000" stroke-width="1.4"/>
  <path d="M2.5 -37C9 -31 9 -15 0 -7C-6 -2 -10 3 -10 9C-10 16 -4 20 2 20C8 20 11 16 11 12C11 7 7 4.5 3 4.5C-3 4.5 -6 12 0 16C-9 13 -7 0 3 0C10 0 14 5 14 11C14 17 9 21.4 2 21.4C-7 21.4 -13 15 -13 7C-13 -1 -7 -7 -2 -11C5 -17 8 -27 3.5 -31C1 -29 -1.5 -26 -1.7 -20C-3.5 -27 -1 -35 2.5 -37Z"/>
  <circle cx="-3.5" cy="30.5" r="3.8"/>
  """

pub const bass_clef: Html = """
  <path d="M-12 -11C-12 -23 9 -25 9 -8C9 3 -2 10 -13 15L-13.5 14C-4 8 3.5 2 3.5 -9C3.5 -22 -10 -21 -10.5 -11Z"/>
  <circle cx="-8" cy="-10" r="4.2"/><circle cx="13.5" cy="-15" r="1.9"/><circle cx="13.5" cy="-5" r="1.9"/>
  """

pub const sharp: Html = """
  <path d="M-2.5 -12h1v26h-1zM1.5 -14h1v26h-1zM-4.5 -4.5l9 -3v3l-9 3zM-4.5 4.5l9 -3v3l-9 3z"/>
  """

pub const flat: Html = """
  <path fill-rule="evenodd" d="M-3.5 -17h1.2v14C3 -9 9 -1 -3.5 6zM-2.3 -1.2v5C4 -1 1 -5.5 -2.3 -1.2z"/>
  """

pub const black_head: Html = `<ellipse rx="6.4" ry="4.5" transform="rotate(-20)"/>`

pub const half_head: Html = """
  <path fill-rule="evenodd" transform="rotate(-22)" d="M-6.5 0a6.5 4.6 0 0 0 13 0a6.5 4.6 0 0 0 -13 0zM-5.3 0a5.3 2.2 0 0 0 10.6 0a5.3 2.2 0 0 0 -10.6 0z"/>
  """

pub const whole_head: Html = """
  <path fill-rule="evenodd" d="M-8 0a8 5 0 0 0 16 0a8 5 0 0 0 -16 0zM-2.4 -3.5a4.2 3 55 0 0 4.8 7a4.2 3 55 0 0 -4.8 -7z"/>
  """

// A flag's origin is the tip of its stem.
pub const up_flag: Html = `<path d="M0 0C1 9 14 11 7 26C10 16 5 12 0 10z"/>`
pub const down_flag: Html = `<path d="M0 0C1 -9 14 -11 8 -25C10 -16 5 -12 0 -10z"/>`

pub fn at(x: Int, y: Int, glyph: Html) -> Html { "<g transform='translate({x} {y})'>{glyph}</g>" }
