import ../session

pub view Apprentice() {
  <div class="apprentice" class.restored={session.is_solved} class.casting={session.lift.running}>
    <Portrait/>
    <p class="remark" role="status">{session.remark}</p>
  </div>
}

// The spell caught its caster too, and left only a hat, a wand and a pair of boots.
view Portrait() {
  <svg viewBox="0 0 100 124" aria-hidden="true">
    <path class="socks" d="M41 100v14M55 100v14"/>
    <path class="stripes" d="M41 100v14M55 100v14"/>
    <path class="boots" d="M45 112v10H31q-7 0-8-8q5 4 14 0v-2zM51 112v10h14q7 0 8-8q-5 4-14 0v-2z"/>
    <g class="vanished">
      <path class="robe" d="M39 64L20 84l7 6l7-7l-4 19h36l-4-22l17-2l-3-11l-19-3z"/>
      <circle class="head" cx="48" cy="52" r="15"/>
    </g>
    <g class="face">
      <path d="M42 52v2M54 52v2M43 59q5 5 10 0"/>
      <circle cx="38" cy="58" r="2.5"/>
      <circle cx="58" cy="58" r="2.5"/>
    </g>
    <g class="hat">
      <path fill="#8b6be8" d="M32 41Q40 8 56 4q10-1 14 9q-7-4-11 0q0 12 6 28z"/>
      <ellipse fill="#a68cf5" cx="48" cy="41" rx="27" ry="5.5"/>
      <path class="star" d="M49 19l2 5l5 2l-5 2l-2 5l-2-5l-5-2l5-2z"/>
    </g>
    <g class="wand">
      <path stroke="#e9d7b0" stroke-width="2.5" stroke-linecap="round" d="M78 76l11-23"/>
      <path class="star" d="M91 40l2.3 5.7l5.7 2.3l-5.7 2.3l-2.3 5.7l-2.3-5.7l-5.7-2.3l5.7-2.3z"/>
    </g>
  </svg>
}
