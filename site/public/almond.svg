<svg xmlns="http://www.w3.org/2000/svg" viewBox="-11 -11 22 22"><g transform="rotate(-55)" stroke="#5a2c0c" stroke-width=".7" stroke-linecap="round"><path d="M11 0C4-5-10-10-10 0S4 5 11 0Z" fill="#8f411d"/><path d="M-8-1.5Q-2-4 8 0M-8 1.5Q-2 4 8 0M-8 0H6" fill="none" stroke-width=".4"/></g></svg>
