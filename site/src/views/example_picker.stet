import ../examples { Example }
import ../state/desk

pub view ExamplePicker() {
  <div class="examples" role="group" aria-label="Example tickets">
    <span>"Examples"</span>
    for example in Example.all {
      <button aria-pressed={desk.example == example} on.click={desk.show_example(example)}>
        {example.title}
      </button>
    }
  </div>
}
