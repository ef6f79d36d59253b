import ./views/stage { Stage }
import ./views/top_bar { TopBar }

view Page() {
  <main class="light">
    <TopBar/>
    <Stage/>
  </main>
}
