// A picture of a pebble nest, with whatever is in it now.
import ../../share/brood { Brood }

// No more than this many fit side by side. The words beside the picture have the whole count.
const room = 4

pub view NestDrawing(brood: Brood) {
  live chicks = min(brood.chicks, room)
  live eggs = min(brood.eggs, room - @chicks)

  <svg
    class="nest-drawing stage-{brood.stage.name}"
    viewBox="0 0 160 80"
    role="img"
    aria-label={brood.summary()}
  >
    <rect class="sky" width="160" height="80"/>
    <rect class="sea" y="34" width="160" height="46"/>
    <path class="shore" d="M0 58Q50 46 96 52T160 50V80H0z"/>
    <ellipse class="hollow" cx="80" cy="63" rx="38" ry="7"/>
    if brood.stage is :paired { <Adult x={69}/><Adult x={91}/> }
    for i in 0..min(brood.fledged, room) { <Swimmer x={12 + i * 15}/> }
    for i in 0..@chicks { <Chick x={place(i, @chicks + @eggs)}/> }
    for i in 0..@eggs { <Egg x={place(@chicks + i, @chicks + @eggs)}/> }
    for i in 0..9 {
      <ellipse
        class="pebble"
        class.pale={i % 2 == 0}
        cx={40 + i * 10}
        cy={70 - (i - 4) * (i - 4) / 3}
        rx="6.5"
        ry="4.5"
      />
    }
  </svg>
}

// Centers a row of `count` things in the nest.
fn place(index: Int, count: Int) -> Int { 80 + index * 20 - (count - 1) * 10 }

view Egg(x: Int) {
  <path
    class="egg"
    transform="translate({x} 66)"
    d="M0-21c5 0 8 9 8 13a8 8 0 0 1-16 0c0-4 3-13 8-13z"
  />
}

view Chick(x: Int) {
  <g class="chick" transform="translate({x} 66)">
    <ellipse class="coat" cy="-10" rx="10" ry="12"/>
    <circle class="coat" cy="-24" r="7.5"/>
    <ellipse class="front" cy="-8" rx="6" ry="8"/>
    <Face y={-25}/>
  </g>
}

view Adult(x: Int) {
  <g class="adult" transform="translate({x} 66)">
    <ellipse class="coat" cy="-17" rx="11" ry="20"/>
    <circle class="coat" cy="-38" r="8"/>
    <ellipse class="front" cy="-14" rx="7.5" ry="16"/>
    <ellipse class="front" cy="-37" rx="5.5" ry="4.5"/>
    <Face y={-38}/>
  </g>
}

view Face(y: Int) {
  <g transform="translate(0 {y})">
    <circle class="eye" cx="-2.8" r="1"/>
    <circle class="eye" cx="2.8" r="1"/>
    <path class="beak" d="M-2 2h4l-2 3z"/>
  </g>
}

// A fledged chick, out at sea.
view Swimmer(x: Int) {
  <g class="swimmer" transform="translate({x} 44)">
    <path class="coat" d="M-5 0a6 4.5 0 0 1 12 0z"/>
    <circle class="coat" cx="-3" cy="-5.5" r="3"/>
    <path class="beak" d="M-5.5-6.5v2l-3-.8z"/>
  </g>
}
