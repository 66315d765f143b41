// The page.
import browser
import ./play

view Page() {
  <main>
    <canvas
      role="img"
      aria-label="A toy street, where jets from a burst water main hold toys in the air."
      on.mount={await play.run(element)}
    ></canvas>
    if play.has_gpu == false { <p role="alert">"This page needs a browser with WebGPU."</p> }
  </main>
}
