<svg xmlns="http://www.w3.org/2000/svg" viewBox="0 0 32 32"><path d="M1 8h30c0 8-4 13-9 16v3H10v-3C5 21 1 16 1 8z" fill="#2f5fb3"/><path d="M3 13h26" stroke="#fff" stroke-width="2"/></svg>
