// A third column puts right the "a" or "an" before a term.
import server/scenarios
import ./helpers { expect_page }

test "an article becomes the one that the pair gives" with scenarios {
  expect_page(
    "socket\tendpoint\tan\naction\thandler\ta\n",
    "",
    "A socket, an action, an socket, A SOCKET.\n",
    "An endpoint, a handler, an endpoint, AN ENDPOINT.\n",
    "3\tsocket\tendpoint\n1\taction\thandler\n",
    each("", " -m"),
  )
}

test "an article is a word of its own, at most a line before its term" with scenarios {
  expect_page(
    "socket\tendpoint\tan\nerror\tfault\ta\n",
    "",
    "\u{feff}A socket (a socket) \"An error\" “a\tsocket” a\r\n  socket, an\nerror, "
      + "a\n\nsocket, a new socket, data socket, -a socket, Q&A socket, a-socket, a sockets\n",
    "\u{feff}An endpoint (an endpoint) \"A fault\" “an\tendpoint” an\r\n  endpoint, "
      + "a\nfault, a\n\nendpoint, a new endpoint, data endpoint, -a endpoint, Q&A endpoint, "
      + "a-endpoint, a sockets\n",
    "10\tsocket\tendpoint\n2\terror\tfault\n",
  )
}

test "an added n is a capital only between capitals" with scenarios {
  expect_page(
    "socket\tendpoint\tan\nerror\tfault\ta\nCPU\tengine\tan\nwidget\tAPI\tan\n",
    "",
    "AN ERROR, a SOCKET, A Socket, AN socket, A CPU, A widget, A WIDGET, a error\n",
    "A FAULT, an ENDPOINT, An Endpoint, AN endpoint, An engine, An API, AN API, a fault\n",
    "3\tsocket\tendpoint\n2\terror\tfault\n1\tCPU\tengine\n2\twidget\tAPI\n",
  )
}

test "in Markdown, an article is put right across emphasis and a link's bracket" with scenarios {
  expect_page(
    "socket\tendpoint\tan\nerror\tfault\ta\n",
    "",
    "a **socket**, a [socket](socket.md), an _error_, *a socket*, <p>A socket</p>, a `socket`\n",
    "an **endpoint**, an [endpoint](socket.md), a _fault_, *an endpoint*, "
      + "<p>An endpoint</p>, a `socket`\n",
    "4\tsocket\tendpoint\n1\terror\tfault\n",
    " -m",
  )
}

test "only the pair that's replaced gives an article, if it has one" with scenarios {
  expect_page(
    "socket\tendpoint\tan\r\nsocket pair\tchannel\t A \r\nday\thour\tAN\r\nhour\tday\ta\r\n"
      + "module\titem\t\r\nabort\tcancel\r\n",
    "",
    "a socket, a socket pair, a day, an hour, a module, an abort\n",
    "an endpoint, a channel, an hour, a day, a item, an cancel\n",
    "1\tsocket\tendpoint\n1\tsocket pair\tchannel\n1\tday\thour\n1\thour\tday\n"
      + "1\tmodule\titem\n1\tabort\tcancel\n",
  )
}
