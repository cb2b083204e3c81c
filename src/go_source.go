// The Go side of go_source.stet. stet adds its types and a main function to this package.
package main

import (
	"go/ast"
	"go/parser"
	"go/scanner"
	"go/token"
	"path"
	"slices"
	"sort"
	"strings"
)

func Parse(source []byte) (SourceFile, error) {
	files := token.NewFileSet()
	tree, err := parser.ParseFile(files, "", source, parser.ParseComments)
	if err != nil {
		return SourceFile{}, InvalidSource{Message: strings.ToValidUTF8(err.Error(), "?")}
	}

	file := files.File(tree.Pos())
	index := &indexer{
		file:       file,
		tree:       tree,
		words:      scanWords(file, source),
		imports:    importsByName(tree),
		notAsValue: map[*ast.Ident]bool{},
	}
	index.result.PackageName = tree.Name.Name
	index.result.Lines = make([][]Code, file.LineCount())
	for _, declaration := range tree.Decls {
		index.addDeclaration(declaration)
	}
	index.addNames()
	index.addLinknames()
	index.addLineDirectives()
	return index.result, nil
}

type indexer struct {
	file       *token.File
	tree       *ast.File
	words      []word
	imports    map[string]string
	notAsValue map[*ast.Ident]bool // names where they're called or declared
	result     SourceFile

	// For each statement of the current function, the line that it starts on and how many
	// function literals it's inside.
	starts []statementStart

	afterRecover []Call     // for the current function
	inLoops      []ast.Node // what becomes a closure inside one of its range loops
}

type statementStart struct{ line, depth int }

// A word is one of the file's tokens, with the innermost statement that it's in.
type word struct {
	pos       token.Pos
	text      string
	statement int
	depth     int  // how many function literals it's inside
	isShown   bool // it's part of the statement's text, which the braces of an if's body aren't
	isFirst   bool // it begins a statement
}

func scanWords(file *token.File, source []byte) []word {
	// The scanner records lines in the file that it's given, so it gets one of its own.
	var reader scanner.Scanner
	reader.Init(token.NewFileSet().AddFile("", file.Base(), len(source)), source, nil, 0)
	var words []word
	for pos, kind, text := reader.Scan(); kind != token.EOF; pos, kind, text = reader.Scan() {
		if text == "" {
			text = kind.String()
		}
		if text != "\n" {
			words = append(words, word{pos: pos, text: text})
		}
	}
	return words
}

func (index *indexer) wordsIn(node ast.Node) []word {
	from := func(pos token.Pos) int {
		return sort.Search(len(index.words), func(at int) bool { return index.words[at].pos >= pos })
	}
	return index.words[from(node.Pos()):from(node.End())]
}

func (index *indexer) line(pos token.Pos) int { return index.file.PositionFor(pos, false).Line }

// A //line directive that names a grammar or a template doesn't count as renumbering, since frames
// in those files aren't checked.
func (index *indexer) addLineDirectives() {
	named := map[string]bool{"": true}
	for _, word := range index.words {
		reported := index.file.Position(word.pos)
		if strings.HasSuffix(reported.Filename, ".go") ||
			reported.Filename == "" && reported.Line != index.line(word.pos) {
			index.result.RenumbersLines = true
		}
		if !named[reported.Filename] {
			named[reported.Filename] = true
			index.result.LineTargets = append(index.result.LineTargets, path.Base(reported.Filename))
		}
	}
}

func (index *indexer) addDeclaration(declaration ast.Decl) {
	switch declaration := declaration.(type) {
	case *ast.FuncDecl:
		function := Function{Name: declaration.Name.Name}
		if declaration.Recv.NumFields() > 0 {
			function.Receiver = typeName(declaration.Recv.List[0].Type)
		}
		index.notAsValue[declaration.Name] = true
		if declaration.Body == nil {
			index.result.Linked = append(index.result.Linked, function.Name)
		}
		index.addFunction(function, declaration)
	case *ast.GenDecl:
		if declaration.Tok == token.VAR {
			for _, spec := range declaration.Specs {
				spec := spec.(*ast.ValueSpec)
				index.addVariables(spec.Names, spec.Type)
				index.addFunction(Function{Name: "init"}, spec)
			}
		}
	}
}

// typeName returns T for a receiver such as T, *T or *T[K, V].
func typeName(expression ast.Expr) string {
	if name, isName := unwrap(expression).(*ast.Ident); isName {
		return name.Name
	}
	return ""
}

// unwrap removes parentheses, stars and indexes, which may be type arguments.
func unwrap(expression ast.Expr) ast.Expr {
	for {
		switch outer := expression.(type) {
		case *ast.ParenExpr:
			expression = outer.X
		case *ast.StarExpr:
			expression = outer.X
		case *ast.IndexExpr:
			expression = outer.X
		case *ast.IndexListExpr:
			expression = outer.X
		default:
			return expression
		}
	}
}

func (index *indexer) addFunction(function Function, node ast.Node) {
	index.starts, index.afterRecover, index.inLoops = nil, nil, nil
	ast.Walk(scope{index: index, body: &body{}}, node)

	words := index.wordsIn(node)
	for _, word := range words {
		index.mark(index.line(word.pos), within(word.depth), word.statement)
	}
	for _, closure := range index.inLoops {
		index.markInLoop(closure)
	}
	function.AfterRecover = index.afterRecover
	function.Statements = statementTexts(words, len(index.starts))
	index.result.Functions = append(index.result.Functions, function)
}

// A level is one of the functions that a line's code is compiled into.
type level struct {
	depth     int
	isClosure bool
}

func within(depth int) level { return level{depth, depth > 0} }

// The compiler's wrapper is a closure, but its code is that of the statement that it's made for.
func wrapperAt(depth int) level { return level{depth, true} }

// mark records that the current function has code on a line. At each level, the line goes to the
// statement that starts last, which is the innermost.
func (index *indexer) mark(line int, in level, statement int) *Code {
	function := len(index.result.Functions)
	codes := &index.result.Lines[line-1]
	for at := range *codes {
		code := &(*codes)[at]
		if code.Function == function && (level{code.Depth, code.IsClosure}) == in {
			code.Statement = max(code.Statement, statement)
			return code
		}
	}
	code := Code{Function: function, Statement: statement, Depth: in.depth, IsClosure: in.isClosure}
	*codes = append(*codes, code)
	return &(*codes)[len(*codes)-1]
}

func (index *indexer) markInLoop(closure ast.Node) {
	for _, codes := range index.result.Lines[index.line(closure.Pos())-1 : index.line(closure.End()-1)] {
		for at := range codes {
			codes[at].IsInLoop = codes[at].IsClosure
		}
	}
}

// A scope says where the walk of a function has got to.
type scope struct {
	index     *indexer
	parent    ast.Node
	statement int
	depth     int // how many function literals it's inside
	body      *body
	isGeneric bool
	isInLoop  bool
}

// A body is that of a declared function or of one literal.
type body struct {
	deferred []Call
	exits    []token.Pos // where the deferred calls may be made
}

func (s scope) Visit(node ast.Node) ast.Visitor {
	if node == nil {
		return nil
	}
	if s.parent == nil || isStatement(node, s.parent) {
		s.beginStatement(node)
	}
	s.parent = node
	if s.isInLoop && s.index.makesClosure(node) {
		s.index.inLoops = append(s.index.inLoops, node)
	}
	switch node := node.(type) {
	case *ast.FuncDecl:
		if node.Body != nil {
			s.isGeneric = isGeneric(node)
			s.walkBody(node.Body)
		}
		return nil
	case *ast.FuncLit:
		s.beginLiteral(node)
		s.walkBody(node.Body)
		return nil
	case *ast.CallExpr:
		s.addCallExpression(node)
	case *ast.Ident:
		s.addValue(node, node.Pos())
	case *ast.SelectorExpr:
		s.addValue(node.Sel, node.X.End()) // where the dot is
	case *ast.GoStmt:
		s.addWrappedCall(node.Pos(), node.Call)
	case *ast.DeferStmt:
		s.body.deferred = append(s.body.deferred, s.addWrappedCall(node.Pos(), node.Call))
	case *ast.ReturnStmt:
		s.body.exits = append(s.body.exits, node.Pos())
	case *ast.RangeStmt:
		// It may range over a function. A return from such a loop is finished after the loop.
		s.addCall(CallValue{}, within(s.depth), node.For, node.Range)
		s.body.exits = append(s.body.exits, node.For, node.Body.Rbrace)
		s.isInLoop = true
	}
	return s
}

func (index *indexer) makesClosure(node ast.Node) bool {
	switch node := node.(type) {
	case *ast.FuncLit, *ast.GoStmt, *ast.DeferStmt:
		return true
	case *ast.CallExpr:
		return isIntoC(index.classify(node))
	}
	return false
}

// A generic method's receiver has brackets, as in *List[T].
func isGeneric(function *ast.FuncDecl) bool {
	found := function.Type.TypeParams != nil
	if function.Recv != nil {
		ast.Inspect(function.Recv, func(node ast.Node) bool {
			switch node.(type) {
			case *ast.IndexExpr, *ast.IndexListExpr:
				found = true
			}
			return true
		})
	}
	return found
}

func (s scope) walkBody(block *ast.BlockStmt) {
	s.body = &body{exits: []token.Pos{block.Lbrace, block.Rbrace}}
	ast.Walk(s, block)
	if len(s.body.deferred) == 0 {
		return
	}
	calls := append(s.body.deferred, CallClosure{})
	for _, call := range calls {
		s.addCall(call, within(s.depth), s.body.exits...)
	}
	if len(s.body.deferred) > 1 {
		s.index.afterRecover = append(s.index.afterRecover, calls...)
	}
}

// isStatement leaves out what's in the heading of an if, a for, a switch or a case.
func isStatement(node, parent ast.Node) bool {
	switch node.(type) {
	case *ast.BlockStmt, *ast.LabeledStmt, *ast.EmptyStmt, ast.Expr:
		return false
	}
	switch parent := parent.(type) {
	case *ast.BlockStmt, *ast.LabeledStmt, *ast.CaseClause:
		return true
	case *ast.CommClause:
		return node != parent.Comm
	case *ast.IfStmt:
		return node == parent.Else
	}
	return false
}

func (s *scope) beginStatement(node ast.Node) {
	// A trace can't tell apart statements that start on one line, so they count as one.
	start := statementStart{s.index.line(node.Pos()), s.depth}
	if count := len(s.index.starts); count <= 1 || s.index.starts[count-1] != start {
		s.index.starts = append(s.index.starts, start)
	}
	s.statement = len(s.index.starts) - 1

	words, end := s.index.wordsIn(node), headingEnd(node)
	for at := range words {
		words[at].statement = s.statement
		words[at].isShown = words[at].pos < end
		words[at].isFirst = at == 0
	}
}

func (s *scope) beginLiteral(literal *ast.FuncLit) {
	// The function around the literal has code here too, which makes the closure.
	s.index.mark(s.index.line(literal.Pos()), within(s.depth), s.statement)
	s.depth++
	words := s.index.wordsIn(literal)
	for at := range words {
		words[at].depth = s.depth
	}
}

// headingEnd returns where a statement's body begins, or its end if it has none.
func headingEnd(node ast.Node) token.Pos {
	switch node := node.(type) {
	case *ast.FuncDecl:
		return node.Type.End()
	case *ast.IfStmt:
		return node.Body.Pos()
	case *ast.ForStmt:
		return node.Body.Pos()
	case *ast.RangeStmt:
		return node.Body.Pos()
	case *ast.SwitchStmt:
		return node.Body.Pos()
	case *ast.TypeSwitchStmt:
		return node.Body.Pos()
	case *ast.SelectStmt:
		return node.Body.Pos()
	case *ast.CaseClause:
		return node.Colon
	case *ast.CommClause:
		return node.Colon
	}
	return node.End()
}

func (s scope) addCall(call Call, in level, places ...token.Pos) {
	for _, pos := range places {
		code := s.index.mark(s.index.line(pos), in, s.statement)
		if !slices.Contains(code.Calls, call) {
			code.Calls = append(code.Calls, call)
		}
	}
}

// A call is visited before the name in it, so it's known by now whether the name is called.
func (s scope) addValue(name *ast.Ident, pos token.Pos) {
	if !s.isGeneric || !s.index.mayBeFunctionValue(name) {
		return
	}
	code := s.index.mark(s.index.line(pos), within(s.depth), s.statement)
	if !slices.Contains(code.Wrapped, name.Name) {
		code.Wrapped = append(code.Wrapped, name.Name)
	}
}

func (index *indexer) mayBeFunctionValue(name *ast.Ident) bool {
	return !index.notAsValue[name] && (name.Obj == nil || name.Obj.Kind == ast.Fun)
}

// The compiler reports a call that's spread over several lines at its opening parenthesis.
func (s scope) addCallExpression(expression *ast.CallExpr) {
	call := s.index.classify(expression)
	if isIntoC(call) {
		// cgo rewrites the call, and may move it and its arguments into a closure.
		for line := s.index.line(expression.Pos()); line <= s.index.line(expression.Rparen); line++ {
			s.addCall(CallValue{}, within(s.depth), s.index.file.LineStart(line))
			s.addCall(CallValue{}, wrapperAt(s.depth), s.index.file.LineStart(line))
		}
		return
	}
	s.addCall(call, within(s.depth), expression.Lparen)
}

// cgo gives the function another name, so it could be any.
func isIntoC(call Call) bool {
	imported, isImported := call.(CallImported)
	return isImported && imported.Package == "C"
}

// The compiler moves the call of a go or a defer statement into a closure of its own.
func (s scope) addWrappedCall(keyword token.Pos, expression *ast.CallExpr) Call {
	call := s.index.classify(expression)
	if isIntoC(call) {
		call = CallValue{}
	}
	s.addCall(call, within(s.depth), keyword)
	s.addCall(CallClosure{}, within(s.depth), keyword)
	s.addCall(call, wrapperAt(s.depth), keyword, expression.Lparen)
	return call
}

func (index *indexer) classify(call *ast.CallExpr) Call {
	switch target := unwrap(call.Fun).(type) {
	case *ast.Ident:
		index.notAsValue[target] = true
		if target.Obj == nil && index.imports["."] != "" {
			return CallMember{Name: target.Name}
		}
		if target.Obj == nil || target.Obj == index.tree.Scope.Lookup(target.Name) {
			return CallPlain{Name: target.Name}
		}
	case *ast.SelectorExpr:
		index.notAsValue[target.Sel] = true
		if owner, isName := target.X.(*ast.Ident); isName && owner.Obj == nil {
			if importPath, isImport := index.imports[owner.Name]; isImport {
				return CallImported{Package: importPath, Name: target.Sel.Name}
			}
		}
		return CallMember{Name: target.Sel.Name}
	case *ast.FuncLit:
		return CallClosure{}
	}
	return CallValue{}
}

// A package whose name isn't the last part of its path is missed, so its calls count as members.
func importsByName(tree *ast.File) map[string]string {
	imports := map[string]string{}
	for _, spec := range tree.Imports {
		importPath := strings.Trim(spec.Path.Value, "\"`")
		if spec.Name != nil {
			imports[spec.Name.Name] = importPath
		} else if name := path.Base(importPath); imports[name] == "" {
			imports[name] = importPath
		}
	}
	return imports
}

// addNames has to come after the functions, since it relies on knowing which names are called.
func (index *indexer) addNames() {
	result := &index.result
	ast.Inspect(index.tree, func(node ast.Node) bool {
		switch node := node.(type) {
		case *ast.InterfaceType:
			for _, method := range node.Methods.List {
				for _, name := range method.Names {
					index.notAsValue[name] = true
				}
			}
		case *ast.StructType:
			for _, field := range node.Fields.List {
				index.addVariables(field.Names, field.Type)
				if field.Names == nil {
					index.addVariables([]*ast.Ident{embeddedName(field.Type)}, field.Type)
				}
			}
		case *ast.TypeSpec:
			if node.Assign.IsValid() {
				result.Aliases = append(result.Aliases, node.Name.Name)
			}
		case *ast.Ident:
			if index.mayBeFunctionValue(node) {
				result.Mentions = append(result.Mentions, node.Name)
			}
		}
		return true
	})
	slices.Sort(result.Mentions)
	result.Mentions = slices.Compact(result.Mentions)
}

func (index *indexer) addLinknames() {
	for _, group := range index.tree.Comments {
		for _, comment := range group.List {
			if names, isLinkname := strings.CutPrefix(comment.Text, "//go:linkname "); isLinkname {
				for at, name := range strings.Fields(names) {
					if at == 0 {
						index.result.Linked = append(index.result.Linked, name)
					} else {
						index.result.LinkTargets = append(index.result.LinkTargets, name)
					}
				}
			}
		}
	}
}

func embeddedName(expression ast.Expr) *ast.Ident {
	if selector, isSelector := unwrap(expression).(*ast.SelectorExpr); isSelector {
		return selector.Sel
	}
	return ast.NewIdent(typeName(expression))
}

var neverCalled = []string{"bool", "byte", "error", "float64", "int", "int64", "string", "uint64"}

func (index *indexer) addVariables(names []*ast.Ident, declaredType ast.Expr) {
	if name, isName := declaredType.(*ast.Ident); isName && slices.Contains(neverCalled, name.Name) {
		return
	}
	for _, name := range names {
		index.result.Variables = append(index.result.Variables, name.Name)
	}
}

// statementTexts spells each statement as it would be if it weren't wrapped over several lines.
func statementTexts(words []word, count int) []string {
	texts := make([]strings.Builder, count)
	previous := make([]word, count)
	for at, word := range words {
		isLastComma := word.text == "," && at+1 < len(words) && isClosing(words[at+1].text)
		if !word.isShown || isLastComma {
			continue
		}
		texts[word.statement].WriteString(separator(previous[word.statement], word))
		texts[word.statement].WriteString(word.text)
		previous[word.statement] = word
	}

	statements := make([]string, count)
	for at := range texts {
		statements[at] = texts[at].String()
	}
	return statements
}

func separator(before, after word) string {
	switch {
	case before.text == "":
		return ""
	case after.isFirst:
		return "; "
	case before.pos+token.Pos(len(before.text)) == after.pos, isClosing(after.text):
		return ""
	case before.text == "(", before.text == "[", before.text == "{", before.text == ".":
		return ""
	}
	return " "
}

func isClosing(text string) bool { return text == ")" || text == "]" || text == "}" }
