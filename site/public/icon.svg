<svg xmlns="http://www.w3.org/2000/svg" viewBox="0 0 64 72">
  <path d="M3 3h58v31c0 18-13 29-29 36C16 63 3 52 3 34z" fill="#8f2a1e"/>
  <g fill="none" stroke="#f3dfae" stroke-linecap="round" stroke-linejoin="round">
    <path d="M7 7h50v27c0 15-11 25-25 31.5C18 59 7 49 7 34z" stroke-width="1"/>
    <g stroke-width="2.8">
      <circle cx="22" cy="44" r="5"/>
      <path d="M25.5 40 45 15m-1 1.5 5.5 4.3m-9 .4 4 3.1"/>
      <circle cx="42" cy="44" r="5"/>
      <path d="M38.5 40 19 15m1 1.5-5.5 4.3m9 .4-4 3.1"/>
    </g>
  </g>
</svg>
