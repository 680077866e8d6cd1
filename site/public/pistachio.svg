<svg xmlns="http://www.w3.org/2000/svg" viewBox="-11 -11 22 22"><g transform="rotate(-55)" stroke="#5a2c0c" stroke-width=".7" stroke-linecap="round"><ellipse rx="8.5" ry="6" fill="#9cc550"/><path d="M-5-4.8Q-3 0-5 4.8Q-12 0-5-4.8Z" fill="#7b4b5c" stroke="none"/><path d="M-2 0Q2-1 7 0" fill="none" stroke="#4f7d26"/></g></svg>
