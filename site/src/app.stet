import ./views/editor { Editor }

view Page() {
  <div class="app">
    <header class="masthead">
      <hgroup>
        <h1>"Scanner Beep and Buzz"</h1>
        <p>"Find the signals that workers could confuse when fast scanning cuts them short."</p>
      </hgroup>
    </header>
    <main>
      <Editor/>
    </main>
  </div>
}
