
2794553580 9408 31 2 6867
