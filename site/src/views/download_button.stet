// A button that offers a file.
import browser
import icons { Icon }

pub view DownloadButton(...button) {
  <button ...><Icon name={icons.download}/>"Download CSV"</button>
}

pub fn download(name: Str, text: Str) { Files.download(File([text], name)) }
