// Fits a lens design to the test plates that a workshop already has.
import widgets/toasts
import widgets/tooltips
import ./bench
import ./views/choices { Choices }
import ./views/curves { Curves }
import ./views/drawing { Drawing }
import ./views/gauges { Gauges }

view Page() {
  <main class="page">
    <h1>{bench.current.design.name}</h1>
    <div class="bench">
      <div class="stack">
        <Gauges fitting={bench.current} plates={bench.plates}/>
        <Drawing fitting={bench.current} plates={bench.plates}/>
        <Curves/>
      </div>
      <Choices/>
    </div>
    <toasts.ToastList/>
    <tooltips.Tooltips/>
  </main>
}
