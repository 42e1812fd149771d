import ./map/editor { Editor }

view Page() {
  <main class="flow">
    <h1>"Block Party Permit"</h1>
    <Editor/>
  </main>
}
