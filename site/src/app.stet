// Fits a lens design to the test plates that a workshop already has.
import ./bench
import ./views/drawing { Drawing }

view Page() {
  <main>
    <h1>{bench.current.design.name}</h1>
    <Drawing fitting={bench.current}/>
  </main>
}
