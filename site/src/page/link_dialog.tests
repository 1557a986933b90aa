test "a file's name stays as typed, in any case and whatever follows it" {
  for ending in ["html", "htm", "php", "pdf", "jpg", "jpeg", "png", "gif"] {
    for name in ["menu.{ending}", "Menu.{ending.upper_ascii()}", "menu.v2@2x.{ending}"] {
      for rest in ["", "/wine", "?from=a.com", "#wine", "?to=/a#b"] {
        expect destination_for(" {name}{rest} ") == "{name}{rest}"
      }
    }
  }
}

test "a site gets its https, whichever file is named after it" {
  for site in ["example.com", "html.example.com", "example.gift", "pdf.org"] {
    for rest in ["", "/menu.html", "?file=menu.pdf", "#menu.png"] {
      expect destination_for("{site}{rest}") == "https://{site}{rest}"
    }
  }
}
