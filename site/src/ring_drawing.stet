// A home and its rings, with a dot for each household. The dots are spaced evenly, so they say
// nothing of where anyone lives.
import ./wording

const full_turn = 6.283185307179586

// `rings` has the number of households in each, and the first `reached` of them are filled in.
pub view RingDrawing(rings: List<Int>, reached: Int) {
  live gap = 76.0 / F64(max(1, rings.size))
  live sizes = rings.map(wording.households).join(", then ")

  <svg viewBox="-100 -100 200 200" role="img" aria-label="Rings of {@sizes}">
    for index, households in rings key index {
      radius = 16.0 + @gap * F64(index + 1)
      step = full_turn / F64(households)
      <g class="ring" class.reached={index < reached}>
        <circle class="band" r={radius}/>
        for dot in 0..households {
          angle = step * F64(dot) + F64(index)
          <circle
            class="dot"
            cx={radius * angle.sin()}
            cy={-radius * angle.cos()}
            r={min(5.5, min(radius * step, @gap) * 0.3)}
          />
        }
      </g>
    }
    <path class="home" d="M0 -12 L13 0 H9 V11 H3 V3 H-3 V11 H-9 V0 H-13 Z"/>
  </svg>
}
