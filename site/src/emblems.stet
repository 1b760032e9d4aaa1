// Each move's emblem, so that no move is told by its color alone.
import ./moves { Move }

// These fit a square of 26 units around the origin.
table outline(move: Move) -> Str {
  :condor    => "M0-9 2.4-6 2-3Q7-9 13-7L11-4 12.5-3 9.5-.5 10 1.5 2.5 3 5 10 0 8.5-5 10-2.5 3-10 1.5-9.5-.5-12.5-3-11-4-13-7Q-7-9-2-3L-2.4-6Z"
  :puma      => "M0-1C4-1 9 6 7 9S2 9.5 0 9.5-5 12-7 9-4-1 0-1ZM-7-6.5a3 4 0 1 0 6 0 3 4 0 1 0-6 0M1-6.5a3 4 0 1 0 6 0 3 4 0 1 0-6 0M-12 0a2.7 3.5 0 1 0 5.4 0 2.7 3.5 0 1 0-5.4 0M6.6 0a2.7 3.5 0 1 0 5.4 0 2.7 3.5 0 1 0-5.4 0"
  :lightning => "M5-12.5-8.5 2.5H-1.5L-5 12.5 8.5-3H1.5Z"
  :twister   => "M-10-10.5h20a2 2 0 0 1 0 4h-20a2 2 0 0 1 0-4M-8-4.8h13a2 2 0 0 1 0 4h-13a2 2 0 0 1 0-4M-3 .9h7.5a2 2 0 0 1 0 4h-7.5a2 2 0 0 1 0-4M-2 6.6h2a2 2 0 0 1 0 4h-2a2 2 0 0 1 0-4"
  :volcano   => "M-12 10Q-6 4-4-2H4Q6 4 12 10ZM0-4-2.2-9.5 0-12.5 2.2-9.5ZM-3.5-4-8.5-6.5-9-10-5.5-9ZM3.5-4 8.5-6.5 9-10 5.5-9Z"
}

pub view Emblem(move: Move, size: F64) {
  <path d={outline(move)} transform="scale({(size / 26.0).to_fixed(2)})" fill="var(--ink)"/>
}

// An emblem on a disk of its move's color, for inside a drawing.
pub view Medal(move: Move, radius: F64) {
  <g class="move-{move.name}" data-move={move.name}>
    <circle r={radius} fill="var(--move)" stroke="var(--deep)" stroke-width={radius / 9.0}/>
    <Emblem move={move} size={radius * 1.4}/>
  </g>
}

// A medal that stands by itself in a button or a line of text.
pub view Badge(move: Move, ...svg) {
  <svg viewBox="-11 -11 22 22" aria-hidden="true" ...><Medal move={move} radius={10.0}/></svg>
}
