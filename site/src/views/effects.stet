// The boot and the dust. Both are worked out from the film, so they wind back with it.
import ../rules/motion { Touch }
import ../rules/scene { Side }
import ../rules/sketch { coordinates, outward, spot }
import ../state/session

// Dust has settled by the time that a film ends.
const dust_frames = 55

pub view Effects(index: Size, side: Side) {
  fall = session.board.fall else return
  shot = session.shots[index]

  if shot.motion.boot.is_shoving() {
    <g
      class="boot"
      transform="translate({coordinates(spot(side, shot.pose.foot))}) scale({outward(side)} 1)"
    >
      <path class="upper" d="M-560 -520h250l10 230q60 60 190 80q80 20 80 130h-550Z"/>
      <path class="sole" d="M-590 -85h570v70h-330v-25h-70v25h-170Z"/>
      <path
        class="laces"
        d="M-370 -440h60M-365 -360h62M-340 -270l50 -30M-760 -380h130M-820 -250h180M-770 -120h120"
      />
    </g>
  }
  for (frame, knock) in fall.flights[index].film.knocks(session.frame - dust_frames, session.frame)
      key (frame, knock.joint.name, knock.face.name) {
    <Puff side={side} knock={knock} age={F64(session.frame - frame) / F64(dust_frames)}/>
  }
}

view Puff(side: Side, knock: Touch, age: F64) {
  reach = (0.08 + 0.16 * knock.knock.sqrt()) * age.sqrt()

  <g class="dust" opacity={0.5 * (1.0 - age)}>
    for i in 0..7 {
      angle = F64(i - 3) * 0.45
      way = knock.face.outward * (0.6 * angle.cos()) + knock.face.along * angle.sin()
      at = spot(side, knock.point + way * reach)
      <circle cx={at.x} cy={at.y} r={20.0 + reach * (110.0 + 50.0 * F64(i % 3))}/>
    }
  </g>
}
