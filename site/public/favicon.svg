<svg xmlns="http://www.w3.org/2000/svg" viewBox="0 0 32 32" stroke="#43302b" stroke-linejoin="round">
  <path d="M16 13Q5 9 7 3q5 0 6 4q0-6 3-6t3 6q1-4 6-4q2 6-9 10z" fill="#5f9e4f"/>
  <path d="M4 19q0 7 9 9l3 3l3-3q9-2 9-9z" fill="#fffaf0"/>
  <path d="M4 19q1-8 12-8t12 8q-12 5-24 0z" fill="#a4508b"/>
</svg>
