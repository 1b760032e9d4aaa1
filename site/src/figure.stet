// One wrestler, in her bowler hat, braids and swirling skirt.
import ./emblems { Emblem, Medal }
import ./moves { MoveSet, all_moves }
import ./shapes { pleats, polar, ruffle }

const hem = ruffle(38.5, 14)
const tier = ruffle(32.5, 14)
const folds = pleats(32.5, 14)
const arms = "M-23-13Q-27 0-12 1M23-13Q27 0 12 1"

// How the number on a hat compares with the bouts around it.
pub type HatState = open | met | broken | golden

pub view Figure(moves: MoveSet, is_named: Bool, number: Int?, hat: HatState, complexion: Int) {
  move = moves.single()

  <g class="figure move-{move?.name else "unknown"} complexion-{complexion}" class.named={is_named}>
    <circle class="shadow" cy="4" r="42"/>
    // A new key starts the twirl again whenever her move changes.
    <g class="skirt" key={move}>
      <g class="swirl">
        <path class="hem" d={hem}/>
        <path class="tier" d={tier}/>
        <path class="folds" d={folds}/>
      </g>
    </g>
    <Body/>
    <Hat number={number} state={hat}/>
    if move is some(settled) {
      <g class="emblem" transform="translate(0 22)"><Emblem move={settled} size={24.0}/></g>
    } else if moves != all_moves {
      <PencilMarks moves={moves}/>
    }
  </g>
}

view Body() {
  <path class="arms-outline" d={arms}/>
  <path class="arms" d={arms}/>
  <path class="shawl" d="M-15-2Q0-7 15-2 15 8 0 10-15 8-15-2Z"/>
  <path class="braids" d="M-9-9Q-15-3-13 7M9-9Q15-3 13 7"/>
  <circle class="face" cy="-7" r="10.5"/>
  <path class="hair" d="M-11-6A11 11 0 1 1 11-6Q7-11 0-13-7-11-11-6Z"/>
  <path class="cheeks" d="M-6.5-3.5h0M6.5-3.5h0"/>
  <path class="eyes" d="M-4-7h0M4-7h0"/>
  <path class="smile" d="M-3-2.5Q0 .5 3-2.5"/>
}

view Hat(number: Int?, state: HatState) {
  <g class="hat {state.name}">
    if number is some(wins) {
      <path d="M-14.5-17V-26A14.5 14 0 0 1 14.5-26V-17Q19-16 20.5-19.5 21-12 0-12-21-12-20.5-19.5-19-16-14.5-17Z"/>
      <text y="-18.5">"{wins}"</text>
    } else {
      <path d="M-9-17C-11-33 11-33 9-17Q13-17 14-19 14-13 0-13-14-13-14-19-13-17-9-17Z"/>
      <path class="band" d="M-9-18.5Q0-16.5 9-18.5"/>
    }
  </g>
}

// Each move that she may still use has its own spot on the skirt, in the order of the buttons.
view PencilMarks(moves: MoveSet) {
  for move in moves.list() {
    <g
      class="pencil"
      style.--spot={Int(move)}
      transform="translate({polar(29.0, 0.48 - 0.115 * F64(Int(move))).text()})"
    >
      <Medal move={move} radius={9.8}/>
    </g>
  }
}
