import ./controls { BoardChoices, TideSlider, WordFields }
import ./sign { Sign }
import ./studio

view Page() {
  <main class="workshop light">
    <header>
      <hgroup>
        <h1>"Low Tide Sign Painter"</h1>
        <p>"Shape a reef, set the tide, and let wading pigs paint your shop sign."</p>
      </hgroup>
    </header>
    <div class="easel">
      <div class="hook">
        <Sign
          board={studio.board}
          paints={studio.paints}
          chart={studio.chart}
          stripes={studio.stripes}
          lines={studio.lines}
          progress={1.0}
        />
      </div>
      <TideSlider/>
    </div>
    <div class="bench">
      <WordFields/>
      <BoardChoices/>
    </div>
  </main>
}
