
4237177776 31648 49 2 5444
