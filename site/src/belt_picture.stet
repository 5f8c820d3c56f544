// The belt itself, with a name engraved on its plate.

// The name is always written out near the picture too, so screen readers skip this.
pub view BeltPicture(engraving: Str) {
  <svg class="belt" viewBox="0 0 640 220" aria-hidden="true">
    <defs>
      <linearGradient id="gold" x1="0" y1="0" x2="0.4" y2="1">
        <stop offset="0" stop-color="#fdeeb0"/>
        <stop offset="0.45" stop-color="#eab84a"/>
        <stop offset="1" stop-color="#b47a1c"/>
      </linearGradient>
    </defs>
    <path
      class="strap"
      d="M24 66H170C230 66 236 6 320 6S410 66 470 66H616Q636 66 636 86V134Q636 154 616 154H470C410 154 404 214 320 214S230 154 170 154H24Q4 154 4 134V86Q4 66 24 66Z"
    />
    <path class="stitches" d="M20 75H180M20 145H180M460 75H620M460 145H620"/>
    for x in [26, 50, 590, 614] {
      <circle class="plate" cx={x} cy="96" r="5"/>
      <circle class="plate" cx={x} cy="124" r="5"/>
    }
    for x in [130, 510] { <SidePlate x={x}/> }
    <ellipse class="plate" cx="320" cy="110" rx="108" ry="93"/>
    <ellipse class="beads" cx="320" cy="110" rx="98" ry="83"/>
    <path class="relief" d="M294 78L288 48L306 61L320 39L334 61L352 48L346 78Z"/>
    <path class="banner" d="M196 90H444L434 112L444 134H196L206 112Z"/>
    <text class="engraving" x="320" y="113" font-size={letter_size(engraving)}>
      {shortened(engraving)}
    </text>
    <text class="relief caption" x="320" y="155">"FOOSBALL"</text>
    <text class="relief caption" x="320" y="172">"CHAMPION"</text>
  </svg>
}

// A foosball figure on its rod.
view SidePlate(x: Int) {
  <g transform="translate({x} 110)">
    <rect class="plate" x="-42" y="-30" width="84" height="60" rx="12"/>
    <circle class="relief" cx="0" cy="-17" r="6"/>
    <path class="relief" d="M-34-6H-8V-10H8V-6H34V-2H8L4 8V16H7V23H-7V16H-4V8L-8-2H-34Z"/>
    <circle class="relief" cx="17" cy="19" r="4"/>
  </g>
}

const max_letters = 24

fn shortened(name: Str) -> Text {
  if name.char_count() <= max_letters { return name }
  var start = ""
  for letter in name.chars {
    if start.char_count() < max_letters - 1 { start.push_char(letter) }
  }

  "{start}…"
}

// The banner has room for ten letters of the largest size.
fn letter_size(name: Str) -> Int { 270 / name.char_count().clamp(10, max_letters) }
