.stepper { display: inline-flex; overflow: hidden; background: #fff; border: 1px solid var(--line); border-radius: 8px }
.slip { background: #fdeee6; border-color: var(--ours); box-shadow: 0 0 0 1px var(--ours) }
button, input { height: 28px; min-height: 0; padding: 0; background: none; border: 0; border-radius: 0; box-shadow: none; outline-offset: -2px }
button { width: 26px; min-width: 0; touch-action: manipulation }
button:hover:enabled { background: var(--felt) }
input { width: 34px; font-weight: 700; text-align: center }

@media (pointer: coarse) {
  button, input { height: 38px }
  button { width: 30px }
}
