// The crowd, the mat and the ropes.
import ./shapes { hexagon, hexagon_corners }

pub const mat_radius = 440.0

pub view Venue(is_cheering: Bool, is_in_trial: Bool) {
  <defs>
    <radialGradient id="spotlight">
      <stop offset="0" stop-color="#27557a"/>
      <stop offset="1" stop-color="#16304f"/>
    </radialGradient>
  </defs>

  // Each row of the crowd is one dotted line.
  <g class="crowd" class.cheering={is_cheering}>
    for row in 0..3 {
      <path class="row-{row}" pathLength="600" d={hexagon(mat_radius + 78.0 + 36.0 * F64(row))}/>
    }
  </g>
  <path class="apron" class.in-trial={is_in_trial} d={hexagon(mat_radius + 40.0)}/>
  <path class="weave" pathLength="600" d={hexagon(mat_radius + 40.0)}/>
  <path fill="url(#spotlight)" d={hexagon(mat_radius + 24.0)}/>
  if is_in_trial {
    <path class="trial-tape" pathLength="600" d={hexagon(mat_radius + 16.0)}/>
  } else {
    for rope in 0..3 {
      <path class="rope rope-{rope}" d={hexagon(mat_radius + 22.0 - 10.0 * F64(rope))}/>
    }
  }
  for i, corner in hexagon_corners(mat_radius + 14.0) key i {
    <g class="post" transform="translate({corner.text()})"><circle r="19"/><circle r="7"/></g>
  }
}
