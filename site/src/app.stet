import ./stage { Stage }

view Page() {
  <main class="fair dark">
    <Stage/>
    <aside class="booth"><h1>"Children in the Foam"</h1></aside>
  </main>
}
