h2 { outline: none }
p, ol { margin: 0.6rem 0; font-size: 0.9rem; line-height: 1.4 }
ol { padding-left: 1.2rem }
li + li { margin-top: 0.4rem }
