import ./canyon { Canyon }

view Page() {
  <main><Canyon/></main>
}
