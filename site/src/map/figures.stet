// The animals and the gers. Each is drawn standing on the origin, and the animals face right.
import ../rules/stock { Kind }

pub view Animal(kind: Kind, is_ours: Bool = true) {
  <g class="animal {kind.name}" class.ours={is_ours}>
    match kind {
      :horse => {
        <path class="limbs" d="M-8-9-9.5 0M-5-8-4.5 0M4-8 3.5 0M6.5-9 8 0"/>
        <path
          class="hair"
          d="M-9.5-14c-4 0-5 5-4.5 10 2-2 3.5-5 4.5-7zM3-15c2-4 4-7 7.5-8.5l.5 2z"
        />
        <path
          class="coat"
          d="M-10.5-12c0-3 3-4 6-3.4 3 .5 6 .4 8.5-.6l5.5-6 1-2.2 1 2.3 4.5 5.2-1.7 1.7-4.6-2-2.2 6c0 3-3 4-8 4s-10 0-10-5z"
        />
      }
      :sheep => {
        <path class="limbs" d="M-5-5v5M-2-5v5M2.5-5v5M5-5v5"/>
        <path
          class="coat"
          d="M-7.5-5.5a3.2 3.2 0 0 1 0-6a3.4 3.4 0 0 1 5.2-2.3a3.4 3.4 0 0 1 5.3.2a3.2 3.2 0 0 1 4.3 3.8a3.4 3.4 0 0 1-2.5 5.6a3.6 3.6 0 0 1-6 .3a3.7 3.7 0 0 1-6.3-1.6z"
        />
        <path class="hair" d="M6-13.5c2-1.5 4 0 6 3.5.3 1.5-1.5 2-3 1.5-2.5-1-4-3-3-5z"/>
      }
      :goat => {
        <path
          class="limbs"
          d="M-5.5-6-6 0M-3-6v6M2-6v6M4-6l.8 6M-7-10l-1.8-3M7-16c-1-3-3-4.2-5.5-3.6M10-11.5v3"
        />
        <path
          class="coat"
          d="M-7.5-9c0-2.5 2-3 4.5-2.8h5.5l3.3-4.4h2.2l4 3.6-1.2 1.4-3.8-.6-1.5 4.3c-.5 2.3-3 2.8-6.5 2.8s-6.5-.6-6.5-4.3z"
        />
      }
    }
  </g>
}

// An animal to set in a line of text.
pub view AnimalIcon(kind: Kind, is_ours: Bool = true) {
  <svg
    class="animal-icon"
    viewBox={if kind == :horse { "-16 -26 34 28" } else { "-12 -21 26 23" }}
    aria-hidden="true"
  >
    <Animal kind={kind} is_ours={is_ours}/>
  </svg>
}

pub view Ger(is_ours: Bool) {
  <g class="ger" class.ours={is_ours}>
    <ellipse class="shadow" cy="1" rx="25" ry="4"/>
    <path class="smoke" d="M2-30c-4-4 4-6 0-11"/>
    <path class="felt" d="M-20 0v-13l16-11h8l16 11v13c-12 3-28 3-40 0z"/>
    <path class="band" d="M-20-13c12 3 28 3 40 0M-4-24h8"/>
    <path class="rope" d="M-20-6c12 3 28 3 40 0M2-24v-6"/>
    <rect class="door" x="-4.5" y="-9.5" width="9" height="11.5" rx="1"/>
  </g>
}
