<svg xmlns="http://www.w3.org/2000/svg" viewBox="-4 0 24 24"><path fill="#265ce2" d="M8 0C10 6 16 10 16 15A8 8 0 0 1 0 15C0 10 6 6 8 0Z"/></svg>
