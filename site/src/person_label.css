.person { display: grid; flex: 1 }
/* A name's stacked accents mustn't cover the address. */
.person > span { overflow-y: clip }
small { font-weight: normal }
