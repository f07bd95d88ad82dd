<svg xmlns="http://www.w3.org/2000/svg" viewBox="-4 0 108 104"><path d="M50 97C22 77 4 60 4 37C4 12 36 4 50 26C64 4 96 12 96 37C96 60 78 77 50 97z" fill="#ffadb9" stroke="#dba94d" stroke-width="8" stroke-linejoin="round"/></svg>
