import uploads

// A place to drop or choose a JSON file. `refusal` says why the last one wasn't taken.
pub view FileDrop(prompt: Str, refusal: Text?, on.file: File) {
  fn pass_on(files: [File]) {
    for file in files { on.file(file) }
  }

  <uploads.DropZone class="empty" on.files={pass_on(value)}>
    <p>{prompt}</p>
    <uploads.FileButton accept=".json" multiple={false} on.files={pass_on(value)}>
      "Choose a file"
    </uploads.FileButton>
  </uploads.DropZone>
  if refusal is some(reason) { <p class="danger" role="alert">{reason}</p> }
}
