
3631769143 3659 7 3 3620
