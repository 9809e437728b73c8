// The polar night over the observatory, drawn behind whatever has the class `night`.

const star_count = 70

pub view Sky() {
  <svg class="sky" viewBox="0 0 1200 300" preserveAspectRatio="xMaxYMax slice" aria-hidden="true">
    for star in 0..star_count {
      // Multiplying by primes scatters the stars, and the same way each time.
      <circle
        cx={star * star * 131 % 1201}
        cy={star * 71 % 241}
        r={if star % 7 == 0 { "1.3" } else { "0.7" }}
      />
    }
    <path class="aurora" d="M380 150C560 30 700 170 880 80S1120 20 1240 60"/>
    <path class="aurora violet" d="M560 40C720 -10 860 70 1000 20S1180 110 1260 130"/>
    <g class="lab">
      <path d="M1010 226h92v34h-92zM1030 212h52v14h-52zM980 206h16v80h-16zM1116 206h16v80h-16z"/>
      <path d="M996 232h120v5h-120zM1018 260h4v26h-4zM1054 260h4v26h-4zM1090 260h4v26h-4z"/>
    </g>
    <path class="windows" d="M1020 241h10v7h-10zM1040 241h10v7h-10zM1080 241h10v7h-10z"/>
    <path class="ice" d="M0 288C240 276 420 292 680 283S1040 274 1200 280V300H0z"/>
  </svg>
}
