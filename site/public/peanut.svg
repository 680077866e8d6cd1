<svg xmlns="http://www.w3.org/2000/svg" viewBox="-11 -11 22 22"><g transform="rotate(-55)" stroke="#5a2c0c" stroke-width=".7" stroke-linecap="round"><path d="M0-4C7-8 10-3 10 0S7 8 0 4C-7 8-10 3-10 0S-7-8 0-4Z" fill="#f9e4b4"/><path d="M-7-1.5H7M-7 1.5H7" stroke="#b07c3a" stroke-dasharray=".6 2"/></g></svg>
