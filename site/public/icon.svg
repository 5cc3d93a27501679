<svg xmlns="http://www.w3.org/2000/svg" viewBox="-18 -28 36 32">
  <path fill="#b5371f" d="M-10.5-12c0-3 3-4 6-3.4 3 .5 6 .4 8.5-.6l5.5-6 1-2.2 1 2.3 4.5 5.2-1.7 1.7-4.6-2-2.2 6c0 3-3 4-8 4s-10 0-10-5z"/>
  <path fill="none" stroke="#b5371f" stroke-width="2" stroke-linecap="round" d="M-8-9-9.5 0M-5-8-4.5 0M4-8 3.5 0M6.5-9 8 0M-10-14q-4 1-4 8"/>
</svg>
